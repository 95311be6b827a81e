# Notes

## Open questions about the spec
- **What if a browser types after a character whose deletion it has acknowledged?** That character may have been purged, so applying the insert would make the text depend on when compaction ran. Such an insert is *void*, purged or not: it uses up its IDs, adds no text, and is reported.
- **What if a browser never comes back?** It would stop all purging. Nothing times out, but an operator can retire it.
- **Can a browser enroll after editing has begun?** Yes. It starts from the text as it is then, and nothing more is purged until it has acknowledged the deletion too.

## Rules that must always hold
1. The same edits give exactly the same text, whatever order they arrive in, however often they're sent, and whenever compaction happens.
2. A deleted character is purged only after every enrolled browser has acknowledged the deletion and all of that browser's earlier edits have arrived.
3. Compaction never removes or moves a character that nobody deleted.
4. An edit waits until its predecessors have been applied, and no longer.
5. When I come back online, I get all that I lack, in an order that I can apply, and end up with everyone else's text.
6. Once I'm told that my edits are stored, no crash or power cut loses them. A batch is stored whole or not at all.
