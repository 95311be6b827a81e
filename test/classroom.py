#!/usr/bin/env python3
"""Random lessons against the built program, with browsers that follow only what README.md says.

Browsers join late, go offline even in the middle of catching up, and are retired, while the store
is compacted at random. In half of the lessons, they acknowledge each time that they catch up.
"""
import json
import random

from program import run


def parse_id(text):
    name, tick = text.split(":")
    return int(tick), name


class Char:
    def __init__(self, tick, name, value, is_deleted=False):
        self.tick, self.name, self.value, self.is_deleted = tick, name, value, is_deleted
        self.id = f"{name}:{tick}"
        self.rank = (tick, name)


def chars_of(first_id, text, is_deleted=False):
    tick, name = parse_id(first_id)
    return [Char(tick + at, name, value, is_deleted) for at, value in enumerate(text)]


class Browser:
    def __init__(self, store, name, flags, limit=None):
        self.store, self.name, self.flags = store, name, flags
        self.chars, self.ticks, self.own_edits, self.outbox = [], {}, [], []
        run(store, "enroll", name)
        self.catch_up(limit)

    def visible(self):
        return [char for char in self.chars if not char.is_deleted]

    def text(self):
        return "".join(char.value for char in self.visible())

    def have(self):
        return [f"{name}:{tick}" for name, tick in self.ticks.items()]

    def position_after(self, after):
        return [char.id for char in self.chars].index(after) + 1 if after else 0

    def apply(self, edit):
        tick, name = parse_id(edit["id"])
        assert edit["prev"] == self.ticks.get(name, 0), edit
        self.ticks[name] = tick
        if edit["type"] == "insert":
            at = self.position_after(edit.get("after"))
            while at < len(self.chars) and self.chars[at].rank > (tick, name):
                at += 1
            self.chars[at:at] = chars_of(edit["id"], edit["text"])
            self.ticks[name] += len(edit["text"]) - 1
        spans = edit.get("chars", [])
        if edit["type"] == "erase":
            (low, author), (high, _) = sorted(map(parse_id, [edit["from"], edit["to"]]))
            spans = [f"{author}:{low}-{high}"]
            self.ticks[name] += high - low
        for span in spans:
            author, ticks = span.split(":")
            ends = [int(end) for end in ticks.split("-")]
            assert ends[-1] <= self.ticks.get(author, 0), edit
            for char in self.chars:
                char.is_deleted |= char.name == author and ends[0] <= char.tick <= ends[-1]

    def load(self, snapshot):
        self.ticks = {name: tick for tick, name in map(parse_id, snapshot["applied"])}
        self.chars = []
        for each in snapshot["runs"]:
            chars = chars_of(each["id"], each["text"], "deleted_by" in each)
            chars[0].rank = parse_id(each.get("ranks_as", each["id"]))
            self.chars += chars
        for edit in self.own_edits:
            if edit["prev"] == self.ticks.get(self.name, 0):
                self.apply(edit)

    def catch_up(self, limit=None):
        have = [f"--have={id}" for id in self.have()]
        for line in run(self.store, "missing", self.name, *have, *self.flags).splitlines()[:limit]:
            message = json.loads(line)
            (self.load if message["type"] == "snapshot" else self.apply)(message)
        assert limit or self.outbox or self.text() == run(self.store, "text")

    def make(self, kind, neighbors, **members):
        prev = self.ticks.get(self.name, 0)
        tick = 1 + max([prev] + [char.tick for char in neighbors])
        edit = dict(type=kind, id=f"{self.name}:{tick}", prev=prev, seen=self.have(), **members)
        self.apply(edit)
        self.own_edits.append(edit)
        self.outbox.append(edit)

    def press_key(self, rng):
        before, visible = self.text(), self.visible()
        cursor = rng.randint(0, len(visible))
        left = visible[cursor - 1 : cursor] if cursor else []
        if left and rng.random() < 0.5:
            ahead = rng.choice([visible[cursor - 1 :], visible[cursor - 1 :: -1]])
            return self.rub_out(ahead[: rng.randint(1, 2)])

        after = left[0].id if left else None
        at = self.position_after(after)
        typed = "".join(rng.choices('abcdefgh é😀\n"\x1e', k=rng.randint(1, 2)))
        self.make("insert", left + self.chars[at : at + 1], after=after, text=typed)
        assert self.text() == before[:cursor] + typed + before[cursor:]

    def rub_out(self, chars):
        first, last = chars[0], chars[-1]
        if first.name == last.name and abs(first.tick - last.tick) == 1:
            self.make("erase", chars, **{"from": first.id, "to": last.id})
        else:
            self.make("delete", [first], chars=[first.id])

    def send(self, rng, count):
        rng.shuffle(self.outbox)
        batch, self.outbox = self.outbox[:count], self.outbox[count:]
        assert json.loads(run(self.store, "apply", edits=batch))["void"] == []


def lesson(seed, flags):
    rng, store = random.Random(seed), f"lesson{seed}"
    run(store, "init")
    browsers = [Browser(store, "tutor", flags), Browser(store, "student", flags)]
    for step in range(1, 400):
        browser, choice = rng.choice(browsers), rng.random()
        if step % 90 == 0:
            browsers.append(Browser(store, f"late{step}", flags, rng.choice([None, 1, 5])))
        elif step % 160 == 0:
            run(store, "retire", browser.name, "--drop-held")
            browsers.remove(browser)
        elif choice < 0.65:
            browser.press_key(rng)
        elif choice < 0.82:
            browser.send(rng, rng.randint(1, 12))
        elif choice < 0.85:
            browser.catch_up(rng.randint(1, 3))
        elif choice < 0.95:
            browser.catch_up()
        else:
            run(store, "compact")

    for browser in browsers:
        browser.send(rng, len(browser.outbox))
    for browser in browsers:
        browser.catch_up()
        if flags:
            browser.catch_up()
        else:
            browser.make("ack", [])
            browser.send(rng, 1)

    run(store, "compact")
    status = json.loads(run(store, "status"))
    assert status["deleted"] == 0 and status["held"] == 0, status
    assert {browser.text() for browser in browsers} == {run(store, "text")}


for seed in range(8):
    lesson(seed, [])
    lesson(seed + 8, ["--ack"])
