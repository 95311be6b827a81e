#!/bin/sh
# Eight browsers send their edits to the built program at once, while it's also being compacted.
set -e

"$PROGRAM" doc init
"$PROGRAM" doc enroll a b c d e f g h

type_letters() {
  echo "{\"type\":\"insert\",\"id\":\"$1:1\",\"prev\":0,\"text\":\"$1\"}" | "$PROGRAM" doc apply
  for prev in 3 1 2; do
    printf '{"type":"insert","id":"%s","prev":%d,"after":"%s","text":"%s"}\n' \
      "$1:$((prev + 1))" "$prev" "$1:$prev" "$prev" | "$PROGRAM" doc apply
    if [ "$1" = a ]; then "$PROGRAM" doc compact; fi
  done
}

writers=
for browser in a b c d e f g h; do
  type_letters "$browser" > /dev/null &
  writers="$writers $!"
done
for writer in $writers; do wait "$writer"; done

printf h123g123f123e123d123c123b123a123 > expected
"$PROGRAM" doc text > actual
diff expected actual
