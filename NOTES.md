# Notes

## Open questions about the spec
- **What does a record layout look like?** The spec doesn't say. Here a file is an optional header
  and then records of one fixed size, which a small text file describes. Records that vary in
  length, as in CSV, aren't supported.
- **How is a household named if its record is wiped out completely?** It can't be, from the files
  alone. The survey counts such records, and takes an optional list of the households visited.
- **Is a file whole if it ends exactly at a record, and has no record count?** It may have been cut
  there. It's taken as whole unless it's a temporary twin, or an older version carries on from
  where it stops.

## Rules that must always hold
1. The survey never changes my files.
2. The good portion of a file always ends at a complete record, and all of it fits the layout.
3. Zeros are called damage only where my layout forbids them.
4. I'm never told to keep a damaged version while a whole one survives, nor an older whole version
   while a newer one is whole.
5. No newer record that can still be read is left out: it's in the version to keep, or it's listed.
6. If a household's details are known to be lost, it's on the list to collect again.
7. A file that couldn't be read is never passed off as whole.
