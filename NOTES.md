# Notes

## Open questions about the spec

- **Is a planned move that wasn't made a finding?** Both files then give the same answer, and a
  finding needs answers that differ. So it's a warning, and doesn't change the exit code.
- **Is an alias loop in both files a finding?** No, for the same reason. Every loop is listed in a
  section of its own, and one in the new file makes the exit code 1.
- **Do the domain's own NS and SOA records count?** Changing them is the move itself, so they aren't
  compared. Nor are the records that sign a zone, or times to live.

## Rules that must always hold

1. Every finding shows a lookup whose answers really differ between the two files.
2. No changed answer goes unreported, unless my table of moves explains it.
3. The order of records and the letter case of names never make a difference.
4. A name that's listed is never answered by a wildcard.
5. Every alias loop is reported, and none hangs the check.
6. Lost mail delivery comes first, and no planned move hides it.
7. The record that a finding blames really differs between the two files.
