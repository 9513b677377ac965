# Notes

## Rules that must always hold
1. My own files never change, and without `--restore` the program only reads.
2. The good portion of a file always ends at a complete record, and all of it fits the layout.
3. Zeros are called damage only where my layout forbids them.
4. I'm never told to keep a damaged version while a whole one survives, nor an older whole version
   while a newer one is whole.
5. A readable record is never left out if it's newer, or if only a twin has it, even if it repeats
   another: it's in the version to keep, or it's listed.
6. If a household's details are known to be lost, it's on the list to collect again.
7. A file that couldn't be read is never passed off as whole.
8. I'm never told to keep a twin with no records, nor any twin while a current file is whole,
   whatever the clock said.
9. Whenever the power fails, OUT is either absent or complete, and it's safely on disk before I'm
   told so.
10. Every restored file is whole by my layout, and has only its group's records, unaltered.
11. Each record that the survey keeps or lists in a restored group is in its file, or is shown as
    held back.
12. A stray that's ignored never sends the crew back to a household, and never gets into OUT.
13. An `ignore` line never changes what I'm told about a group that's surveyed. So these rules hold
    of every file of such a group, even one that fits the line.

## Other rules
### Files and groups
- Case matters in a file's name. If several patterns fit it, the one that spells out most of it
  wins, and a `?` spells out nothing. In a tie it's the longer, and then the first.
- An ignored group's records don't answer for the roster, and aren't mentioned beside a household to
  collect again.
- A name that can't be looked up may be a folder, so it's noted as unreadable, and isn't counted,
  even if it would be ignored. In judging whether a group is ignored, it's taken for a file, and so
  is a link or a pipe.
- A link or a pipe that's named like a version isn't judged, and nor is a file that a program has
  open for writing, where Linux can tell.
- Times are shown in UTC. The system may update a file's access time when it's read.

### The version to keep
- A backup is never newer than the current file, whatever its time. In a tie the twin is newest, and
  the backup oldest.
- If no version is whole, a tie for most good records goes to the newer. With no good record in any
  version, none is recommended.

### Readable records
- An empty file is called cut short, even if the layout has no header.
- A file with more than its header counts is damaged. The valid records past the count are listed,
  but spare zeros there aren't records, even if zeros fit every field.
- Records past the damage are sought at the layout's own offsets. If a checksum covers the
  household, they're sought at every offset past the header, which finds those appended after a torn
  one, and from byte 0 if the header isn't valid. A match that straddles two valid records in a row
  is taken for chance.
- A file has a record intact if the survey can read it there, even past the damage. Only such copies
  are counted, and the restored file's are counted as it stands. A first copy doesn't supersede or
  confirm a second, and a second can make up for a torn record in a file that has the first.
- A valid record is listed to be checked if allowed zeros at either end of it run straight into
  damage, or the next record starts in an end that nothing checks, unless another version confirms
  it. It still counts as good.

### Losses
- A damaged record names its household only if that whole field and the ones before it look intact,
  and no part of that field is in a 512-byte sector of zeros. Damaged records are taken to lie end
  to end after the last valid one, and zeros at the front of any but the first are skipped. If a
  checksum covers the household, and a stretch of damage before a valid record isn't a whole number
  of records long, only its first can name one, and the rest are counted as wiped. A stretch at the
  start of a file begins where the header should end.
- A record of the same household makes up for a torn one if the damaged file doesn't also hold it
  intact, and only newer versions have it or they agree as far as the torn one goes. If the file has
  several torn records of a household, and there's no newer one, each takes that many that agree
  with it. A record in another group makes up for nothing, though the list mentions it.
- If a file may stop early and has no count to say by how much, whatever came after its end is
  listed as lost with no trace, unless a newer version is whole. A file may stop early if it's
  empty, ends inside its header or a record, is a twin, or is undamaged but stops before an older
  version does. With spare zeros, so may any damaged file. A count that the file has outgrown says
  nothing, and nor does a twin's count of 0. An undamaged twin with all the records that it counts,
  and at least one, has lost nothing.

### Restoring
- A group with no current file can't be given a name if the first `current` pattern has a `?`, or if
  its name would be taken for another group's, a twin's or a backup's. Nor can it be `.` or `..`,
  have more than 255 bytes, or be the name of a restored subfolder.
- OUT is made even if no group can be restored. Its files have new times.
- If OUT can't be written, no report is printed. If only the report can't be, OUT stays.
- A group in an interrupted restore's hidden folder isn't restored, and to restore from inside such
  a folder is exit 2.
