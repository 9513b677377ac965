# Notes

## Rules that must always hold
1. My own files never change, and without `--restore` the program only reads.
2. The good portion of a file always ends at a complete record, and all of it fits the layout.
3. Zeros are called damage only where my layout forbids them.
4. I'm never told to keep a damaged version while a whole one survives, nor an older whole version
   while a newer one is whole.
5. A readable record is never left out if it's newer, or if only a twin has it, even if it repeats
   another: it's in the version to keep, or it's listed.
6. If a household's details are known to be lost, it's on the list to collect again.
7. A file that couldn't be read is never passed off as whole.
8. I'm never told to keep a twin with no records, nor any twin while a current file is whole,
   whatever the clock said.
9. Whenever the power fails, OUT is either absent or complete, and it's safely on disk before I'm
   told so.
10. Every restored file is whole by my layout, and has only its group's records, unaltered.
11. Each record that the survey keeps or lists in a restored group is in its file, or is shown as
    held back.
12. A stray that's ignored never sends the crew back to a household, and never gets into OUT.
13. An `ignore` line never changes what I'm told about a group that's surveyed. So these rules hold
    of every file of such a group, even one that fits the line.

## Other rules
- Files are related only within one folder, and case matters. If several patterns fit a name, the
  one that spells out most of it wins, and a `?` spells out nothing. In a tie it's the longer, and
  then the first. A folder with no file that fits is an error.
- An ignored group is as if it weren't there: its records don't answer for the roster, and aren't
  mentioned beside a household to collect again.
- A name that can't be looked up may be a folder, so it's noted as unreadable, and isn't counted,
  even if it would be ignored. In judging whether a group is ignored, it's taken for a file, and so
  is a link or a pipe.
- Versions are ordered by modification time, but a backup is never newer than the current file. In a
  tie the twin is newest, and the backup oldest. So copy a crew's folder with its times (`cp -a`).
- An undamaged twin "may be unfinished", and isn't whole, if the layout has no count, if it has no
  records, or if a current file is whole, whichever is newer.
- With no count, any other undamaged file is whole, unless an older version that isn't a twin has
  the same households in order, and then more. All its readable records count, even past its damage.
- An empty file is cut short, even if the layout has no header.
- A file with more than its header counts is damaged. The valid records past the count are listed,
  but spare zeros there aren't records, even if zeros fit every field.
- If no version is whole, a tie for most good records goes to the newer. With no good record in any
  version, none is recommended.
- Records past the damage are sought at the layout's own offsets. If a checksum covers the
  household, they're sought at every offset past the header, which finds those appended after a torn
  one, and from byte 0 if the header isn't valid. They aren't sought inside a header that looks
  valid. A match that straddles two valid records in a row is taken for chance.
- Wherever records are compared, a copy matches only the same copy in another file, as README.md has
  it. So a first copy doesn't supersede or confirm a second, and a second can make up for a torn
  record in a file that has the first. Only copies that can be read are counted, and the restored
  file's are counted as it stands.
- A household that only older versions have is listed, as it may not have been dropped on purpose.
  So is a record that's only in twins or in files that aren't whole, as later saves may never have
  had it. If the kept version isn't whole, so is every older record that it lacks.
- A damaged record names its household only if that whole field and the ones before it look intact,
  and no part of that field is in a 512-byte sector of zeros. No checksum vouches for that name.
  Damaged records are taken to lie end to end after the last valid one, and zeros at the front of
  any but the first are skipped. If a checksum covers the household, and a stretch of damage before
  a valid record isn't a whole number of records long, only its first can name one, and the rest are
  counted as wiped. A stretch at the start of a file begins where the header should end.
- A record of the same household makes up for a torn one if the damaged file doesn't also hold it
  intact, and only newer versions have it or they agree as far as the torn one goes. If the file has
  several torn records of a household, and there's no newer one, each takes that many that agree
  with it. A change in the part that was lost can't be seen.
- If a file may stop early and has no count to say by how much, whatever came after its end is
  listed as lost with no trace, unless a newer version is whole. A file may stop early if it's
  empty, ends inside its header or a record, is a twin, or is undamaged but stops before an older
  version does. With spare zeros, so may any damaged file. A count that the file has outgrown says
  nothing, and nor does a twin's count of 0. An undamaged twin with all the records that it counts,
  and at least one, has lost nothing.
- A record in another group doesn't take a household off the list, though the list mentions it.
- A household on the roster is listed if no group has a readable record of it.
- A valid record is listed to be checked if allowed zeros at either end of it run straight into
  damage, or the next record starts in an end that nothing checks, unless another version confirms
  it. It still counts as good.
- A group needs a look if any version isn't whole, it has a twin or no current file, or it has
  newer or older records to list.
- Links below the folder aren't followed. A link or a pipe that's named like a version isn't judged,
  and nor is a file that a program has open for writing, where Linux can tell.
- Times are in UTC. The system may update a file's access time when it's read.
- For a restore, a file has a record intact if the survey can read it there, even past the damage.
- A group with no current file can't be given a name if the first `current` pattern has a `?`, or if
  its name would be taken for another group's, a twin's or a backup's. Nor can it be `.` or `..`,
  have more than 255 bytes, or be the name of a restored subfolder. It may fit an `ignore` pattern,
  and then a survey of OUT ignores it.
- OUT is made even if no group can be restored. Its files have new times and the usual permissions.
- If OUT can't be written, no report is printed. If only the report can't be, OUT stays.
- An interrupted restore may leave `.partial-tree-of-NAME` beside OUT, which the next restore to OUT
  removes. A group that's in such a folder isn't restored, and to restore from inside one is exit 2.
