# Notes

## Open questions
- The spec doesn't say who may download. Anyone who can reach the UDP port may fetch any file in
  the served folder, and nothing is encrypted. The check on a file catches damage, but not someone
  on the path who forges both the file and its digest.
- The spec doesn't say where an allowance comes from. The server works it out from the line, and
  the operator can't set it.

## Rules that must always hold
1. A group's members together are never sent more than the group's allowance.
2. Callers are never grouped merely because both have steady delays.
3. A constant difference between callers' clocks changes nothing.
4. Regrouping never loses track of a block that hasn't been acknowledged.
5. Nobody is left with a damaged or partial file: it's saved only once it has been checked.
6. Nobody can have the server flood someone else, or read a file outside the served folder.
