# After the Power Cut

A crew that wires village homes records its work on a laptop that often loses power. Afterward, some
of its files end in zeros, some are cut short, and some sit beside a half-finished copy.

`powercut` surveys the crew's folder. It says which copy of each file to keep, lists the records
that can still be read in the others, and names the households whose details must be collected
again. It can also restore what survives to a new folder. It runs on Linux, and never changes the
files that it surveys.

    powercut LAYOUT FOLDER [--roster FILE] [--restore OUT]

## The words that it uses
- A **record** holds the details of one visit to one household. A file is an optional header, and
  then records of one size. You describe them in a small text file, the **layout**.
- A **group** is a set of related files in one folder, such as tuesday.dat, tuesday.dat.bak and
  tuesday.dat.tmp. Each of them is a **version** of the same work.
- The **current file** is the version that the crew's program normally uses, and a **backup** is a
  copy of an earlier one. A **twin** is the temporary file that a save writes, and that would have
  replaced the current file if the save had finished.
- A file is **damaged** if it's empty or breaks the layout. A record is **torn** if only part of it
  reached the disk, and **wiped** if none of it did.
- A file's **good portion** is its header and the valid records after it, up to the first damage. It
  always ends at a complete record.
- A version is **whole** if it isn't damaged, and nothing suggests that it stops early. "The finer
  rules" says what would suggest that.
- A group is **sound** if it has a current file and no twin, all its versions are whole, and it has
  no records to list. Any other group needs a look.

## Surveying a folder
Run these commands from the top of the project. They build the program, make a small folder with
some damage in it, and survey that folder.

    stet build -o tmp/powercut
    python3 example/make_crew.py tmp/crew
    tmp/powercut example/installs.layout tmp/crew

The build warns that "the program uses a path that check can't trace". That's expected, and "Working
on the program" says why. The survey prints:

    east/monday.dat: whole, 2 records

    east/tuesday:
      east/tuesday.dat      2027-01-05T16:00:00Z  ends in zeros; good for 478 of 572 bytes, 10 records
      east/tuesday.dat.bak  2027-01-05T10:00:00Z  whole, 9 records
      Keep east/tuesday.dat.bak.
      Newer records that can still be read:
        east/tuesday.dat at byte 431:  home=HH-20  date=20270105  sockets=6  meter=M-00000020  notes=roof needs a mast

    west/tuesday:
      west/tuesday.dat.tmp  2027-01-05T11:50:00Z  cut short; good for 102 of 120 bytes, 2 records
      west/tuesday.dat      2027-01-05T11:20:00Z  whole, 2 records
      Keep west/tuesday.dat.

    Collect again from 2 households:
      HH-21  damaged in east/tuesday.dat at byte 478
      HH-33  damaged in west/tuesday.dat.tmp at byte 102

    Lost with no trace of the household:
      east/tuesday  at least 1 record

    Surveyed 3 groups of files: 1 sound, 2 to look at.

A whole older version is preferred to a damaged newer one. So in east/tuesday the backup is the one
to keep, and the readable record that it lacks, HH-20's, is listed. HH-21's record is torn, but it
still shows whose it was, so the crew has to go back there. One more record was wiped.

A wiped record doesn't say whose it was. To name those households too, add `--roster FILE`, where
the file lists the households that were visited, one on each line. Any of them that has no readable
record in any group is then put on the list to collect again.

Versions are ordered by their modification times, so if you copy a crew's folder, use `cp -a`.

| Exit code | What it means |
|-|-|
| 0 | Every group is sound, and no household is to be collected again. |
| 1 | Something needs a look. |
| 2 | The survey couldn't start, or no file in the folder fits the layout's patterns. |
| 3 | A file couldn't be read or is still being written, or the report couldn't be printed. |
| 102 | The program ran out of memory. |
| 141 | The report's pipe was closed, as `head` does. |

## Restoring a folder
`--restore OUT` writes one whole file for each group to a new folder, OUT. Without it, the program
only reads. After the commands above, run this:

    tmp/powercut example/installs.layout tmp/crew --restore tmp/out

It prints:

    east/monday.dat: restored from east/monday.dat, 2 records
    east/tuesday.dat: restored from east/tuesday.dat.bak, 10 records
      Added:
        east/tuesday.dat at byte 431:  home=HH-20  date=20270105  sockets=6  meter=M-00000020  notes=roof needs a mast
    west/tuesday.dat: restored from west/tuesday.dat, 2 records

    Collect again from 2 households:
      HH-21  damaged in east/tuesday.dat at byte 478
      HH-33  damaged in west/tuesday.dat.tmp at byte 102

    Lost with no trace of the household:
      east/tuesday  at least 1 record

    Surveyed 3 groups of files: 1 sound, 2 to look at.
    Restored 3 groups to tmp/out.

Each file starts from the version to keep, and the records that the survey lists are added to it. A
record that may be stale is shown as "Held back" instead, for you to judge. Files that are in no
group aren't copied. To run the example again, remove tmp/out first.

OUT appears complete or not at all, and is on the disk before the report is printed. The exit code
is the survey's, but it's 2 if OUT exists, is inside the surveyed folder or has no parent folder,
and 3 if a write fails, which leaves no OUT. An interrupted restore may leave a hidden folder,
`.partial-tree-of-NAME`, beside OUT. The next restore to OUT removes it.

## The layout
This is example/installs.layout:

    current    *.dat
    temporary  *.dat.tmp .*.dat.??????
    backup     *.dat.bak *.dat~

    header
      magic     marker WIRE
      records   u32le count
    record
      home      text 8 zero-padded household
      date      u32le 20200101..20991231
      sockets   u8 0..40
      meter     text 10
      notes     text 20 zero-padded optional
      check     crc32le

The first lines give the names of the current files, the twins and the backups. In a pattern, `*` is
the name that a group's files share, and `?` is any one character. Only `current` is required. Then
each field has a name and a type, in order and with no gaps. A word that starts with `#` begins a
comment.

| Type | Allows |
|-|-|
| `text N` | N bytes of UTF-8 with no ASCII control characters, not all spaces. Add `zero-padded` to allow zeros at the end, and `optional` to allow a blank |
| `u8`, `i8`, `u16le`, `i32be` and so on, up to 64 bits | Any number, or those in a range that follows, such as `0..40` or `1..` |
| `marker WIRE`, `marker 0x0d0a` | Just those bytes |
| `crc32le`, `crc32be` | The CRC-32 (zlib's) of all that's before it in the header or record |
| `bytes N` | Anything |

One field of the record ends with `household`, and says whose the record is. One field of the header
may end with `count`, if it says how many records follow. A line `spare zeros` allows zeros after
the last record, for files that are made at their full size.

Damage can only be seen where the layout forbids it, so give the tightest one that's true.

To leave out stray files, such as the `._tue.dat` that a Mac leaves, add one or more lines like this
anywhere among the first lines:

    ignore     ._* settings.*

Its patterns have the same form as the others: one `*`, which stands for at least one character.
Keep them narrow, since you're told nothing of the records in an ignored file.

## The finer rules
### Which versions are whole
An undamaged twin is whole only if its header counts its records, it has at least one, and no
current file beside it is whole. Otherwise it's shown as "a twin that may be unfinished".

Any other undamaged file is whole, with one exception. If the layout has no count, a file "stops
before" an older version that isn't a twin, and that has the same households in order and then more.
All of the older version's readable records count for that, even those past its damage.

### Repeated records
Within one file, each copy of a record is a visit of its own. Between files, copies always match one
for one: first with first, and second with second. One that's left over is treated like any other
record.

### Which files are ignored
Only a file's own name is matched, in any subfolder, and case matters. A folder is never ignored.

A group's files are ignored together or not at all. They're ignored if all the group's current files
fit or, where it has none, if all its files do. Otherwise all its files are surveyed, even those
that fit. A file of no group is ignored if it fits. An ignored file isn't judged, shown, restored or
counted as passed over, and the report just says "Ignored 2 files." If nothing is left to survey,
the exit code is 2.

A lone backup or twin that doesn't fit may be restored under a name that does. A survey of OUT then
ignores it.

### How a restored file is made
A file has its group's subfolder, and the name of its newest current file, or else the one that the
first `current` pattern gives.

1. It starts with the good records of the version to keep, if any.
2. The survey's newer records are then taken in the order listed, and after them its older ones.
3. Each is added at the end, unless the file already has a record of that household which this
   record's own file doesn't have intact, or has fewer copies of. So a second visit is added, but a
   change, which may be stale, is held back for you to judge.
4. If the version to keep is whole, every older record is held back.
5. The header is the kept version's, or else the newest valid one, with its count and checksums made
   right. If there's none, one is made, if it needs only markers, a count and checksums.
6. With `spare zeros`, it's padded to the kept version's length, unless that would make up a record.
   A whole version with nothing added is copied exactly.

A group isn't restored if one of its files couldn't be judged, if it has neither a whole version nor
a readable record, or if no valid header, count or name can be given to it. It's then shown as in a
survey, with a line "Not restored:" and why. The other groups still are.

## Limits
These are grouped by what they cost a crew, with the worst first.

### A loss can go unremarked, with exit code 0
- Without a count, a file that's cut between two records passes as whole, unless it's a twin or an
  older version's readable records carry on from where it stops.
- Without a checksum, a record passes as valid if its end turned to zeros that the layout allows.
- If two torn appends add up to a record's length, and the checksum isn't the last field, the file
  can pass as whole.
- With `spare zeros`, no header and no older version, a file of nothing but zeros is whole and has
  no records, unless it's a twin.
- A second visit that only a whole backup has is neither shown nor restored, if the whole current
  file has another record of that household. That's so even if the backup has the later time.
- Two current files can fall into one group, as 01-east.dat and 02-east.dat do with
  `current ??-*.dat`, or a.dat and a.rec with `current *.dat *.rec`. The older is taken for an
  earlier version. If both are whole and have the same households, it's neither mentioned nor
  restored.
- A subfolder that's a link is left out of the survey and of OUT. The report only counts it among
  the files that no pattern fits.
- A lone twin or backup that fits an `ignore` pattern is ignored. With `ignore *~`, if a power cut
  took a.dat and left only a.dat~, you're told nothing of its records.
- A roster that a power cut left empty is accepted without a word.

### A record can be lost without being named, though its group needs a look
- A torn change can be lost unseen. A household isn't collected again if an older record agrees with
  what's left of its torn one, though the part that was lost may have held a change.
- A torn record's household isn't collected again if a later save has a different record of it,
  unless an older file shows that this record was only carried over.
- Only a roster can name a wiped record's household, and the record may not even be counted. If the
  crew has corrected a household's name or deleted a record since the backup, the backup's old
  record is taken for the wiped one, and the report may say that nothing is known to be lost.
- A clock that's set back can swap "newer" and "older". Where no current file is whole, that can get
  a stale twin kept and restored. If a whole backup has a later form of one of the twin's records,
  that form is then neither shown nor held back.
- Where no current file is whole, a twin that has all the records it counts, and at least one, is
  taken as finished, though the crew's program may have had more to write.
- If a record's first copy is damaged, its second is taken for the first. So if the version to keep
  has just the first, the second isn't listed.
- Without a checksum, records that were appended after a torn one aren't found.
- Records aren't sought inside a header that looks valid. So one that was appended after a torn
  header isn't found if its first bytes make that header valid, as they may where the header ends in
  a count. A checksum or a marker there prevents it. Such a header's false count can also make the
  number "lost with no trace" absurdly large: over 800 million, with the example's layout.
- With a checksum, torn appends in a row before a valid record name only the first household. The
  rest are counted as wiped records are, and several short ones may count as one, or as none.

### A restored file can hold the wrong records
- Without a checksum, the bytes after a torn append can be misread as records. They're restored with
  no warning to check them, and OUT then surveys as sound.
- Without a checksum, and with no whole version, a torn record can be restored in place of its
  intact copy. It's listed to be checked, and the intact one is held back.
- A current file that's only a header with a count of 0 is whole, so it's restored empty, and its
  backup's records are held back. A program that writes its count last can leave such a file.
- A household's visits can be restored in the wrong order, with no warning, if a newer version has
  lost the earlier visit and another version still has it. Its last record isn't then its latest.
- An `ignore` pattern can miss without a warning, and the stray is then surveyed and restored.
  `practice*.dat` doesn't fit practice.dat. In `ignore ._* #* settings.*`, the `#` starts a comment,
  so settings.dat isn't ignored, and its text may be read as records.
- If zeros fit every field and there's no count, spare zeros are read as records of household 0. If
  a restored file has such a record, its padding can add more, which the report doesn't count. If it
  has none, padding that would make one is left off, so it may be shorter than the kept version.

### The crew can be sent to the wrong household, or back for nothing
- No checksum vouches for a damaged record's name, so the name can be wrong in these cases:
  - There's no checksum, and the bytes that were appended after a torn record are read as a name.
  - An append was torn before the end of its household, and another torn one follows.
  - Torn appends in a row end the file, or add up to a whole number of records.
  - The header is missing or torn, and the first append after it is torn too, or isn't found.
  - Zeros or noise replaced some or all of the name, and the layout allows what's there. So if
    households are numbers, one scar can send the crew to household 0, even with a checksum, and the
    real loss isn't counted.
- If a sector is lost from the middle of a long record, its household is collected again, even
  though another version has the record intact and every byte that's left agrees.
- "At least 1 record" can be said to be lost when none is. That happens if a wiped record is safe in
  the backup, and the damaged file has a second visit to that household, which is then held back.
- If you survey a folder above an interrupted restore's hidden one, its half-written files are taken
  for the crew's work. They can send the crew back, and their records answer for the roster.

### Private records can become readable by all
- OUT gets the usual permissions, and not those of the crew's files. With the usual umask, a file of
  mode 600 in a folder of mode 700 is restored as 644 in 755.

### A run can fail, or leave you something to do
- Records that vary in length, as in CSV, aren't supported.
- A current file that can't be read isn't taken as whole, though it may be. So a finished twin
  beside it is recommended "unless a file that wasn't judged is better", and the exit code is 3.
- The survey is held in memory. That takes about seven times the size of the files with the
  example's records of 47 bytes, and 45 times with records of 6. A file's size has no limit, so one
  that doesn't fit ends the whole survey.
- A restore can't remove what another user's interrupted one left beside the same OUT, and exits
  with 3.
- If the very last sync to the disk fails, OUT is taken back. Its files may then stay in the hidden
  folder, which is in no run's way, until you remove it. If OUT can't even be moved, as when the
  disk is gone or its name has over 238 bytes, it stays, complete, and the message says not to rely
  on it.

### A run can be slow
Most runs aren't: 760,000 records in 37 MB took about a second, and two with `--restore`.
- With a checksum and records of 64 KB, each scar can take seconds, as every offset in it is tried.
- Spare zeros after such records are slow too, even if nothing is damaged. 100 whole files, each of
  one record and 64 KB of spare zeros, took over a minute. With records of 8 KB, they take a second.
- 20,000 torn records of one household in one file took two seconds.
- If another program holds a write lease on a file, the survey can be held up for 45 seconds.

## What's proved, and what's only tested
Stet's compiler proves some rules for every possible input, while a test only tries some inputs.

### Proved
These hold of every group in a survey, for any run that doesn't panic, which is to stop at a failed
internal check. They're numbered as the rules in NOTES.md are.
1. The program only reads, apart from saving OUT. It saves only with `--restore`, to the OUT that
   was named, once its check of OUT has passed.
2. A good portion is empty, or is a valid header and then complete, valid records. It stops only at
   the header's count, or where no valid record follows. A file is called undamaged just if it isn't
   empty, its good portion has the header and every record that it counts, and nothing follows but
   spare zeros that the layout allows.
3. Each field accepts just the bytes that the table of types says, so allowed zeros are accepted.
   Zeros are blamed only where a field forbids them, or after the last counted record if the layout
   has no `spare zeros`.
4. The newest whole version is recommended. If none is whole, it's the one with the most good
   records. The whole ones are those that "Which versions are whole" describes, and NOTES.md says
   which version is newer.
5. Each record that can be read from the recommended version or a newer one is in the good portion
   to keep, or is listed, and never both. "Can be read" means that it's valid, at an offset that
   NOTES.md says is searched. Any other record of an older version is listed too, with one
   exception: a whole file that isn't a twin had it, the recommended version is whole, and a kept or
   newer record is of the same household. Each copy of a record counts: the kept and the newer
   records have at least as many as the recommended version or any newer one does. Every record
   that's listed is really in its file. A record that only twins or damaged files have is in the
   good portion to keep, or is listed.
6. A household is on the list to collect again just if a damaged record names it and nothing makes
   up for that, or it's on the roster and no surveyed file has a readable record of it. NOTES.md
   says how a name is read, and what makes up for a record. A named household is always listed if
   its group has no record of it left, and an undamaged file never puts one on the list. The number
   "lost with no trace" is the most records that a version was meant to hold, less those that the
   group's versions can name.
7. Every name in a folder is searched as a folder, taken as a file or noted as unreadable. Each file
   that fits a pattern and isn't ignored is judged by its own bytes, or is noted as not judged. A
   survey that noted anything exits with 3. One that's called sound has no damage, and no record or
   household to list.
8. While a current file is whole, no twin is recommended, whatever the times. If it's the group's
   only current file, it's the one to keep. A file that couldn't be judged doesn't count as whole.
   No twin without a good record is recommended.
9. A restore's report is printed only after the library has said that OUT is safely on the disk.
   What a power cut leaves is only tested.
10. A restored file is a valid header, the kept version's good records, the added ones, and then at
    most spare zeros. Each record is unaltered from one of the group's files, and the zeros can't be
    read as a record that the file doesn't already have. A survey finds no damage in it. That the
    header is valid and has the right count is checked on every call.
11. Each record that the survey lists for a restored group is added or held back. None is added that
    steps 3 and 4 of "How a restored file is made" hold back. One is held back only by step 4, or if
    the restored file has a record of its household that its own file lacks, or has fewer copies of.
    No group with an unjudged file is restored, and none is refused as unjudged, or as having no
    record, unless that's so.
12. A file is ignored just if "Which files are ignored" says so. An ignored file is counted, isn't
    passed over, and is in no surveyed group, so no lost household and no restored record comes from
    it. A name that may be a folder's is noted, and is never just counted.
13. Every file of a surveyed group is judged, or is noted as not judged, even if it fits an `ignore`
    pattern. So all of the above holds of it.

It's also proved that what's printed is the report of that survey or restore. The exit code is 3 if
printing fails, and 2 or 3 if OUT can't be saved.

Rule 6 has a gap: the name that's read from a damaged record may not be the true one. More records
may be gone than are counted, even when the report says that none is known to be lost.

### Only tested
The proofs start at the layout and the roster as they were parsed, and stop before the report is put
into words. So these things are only tested:
- The layout and the roster are read correctly.
- Every subfolder is searched, and isn't passed over as a file.
- A file gets the right group and time, and a tie between patterns goes as NOTES.md says.
- A file is judged whenever it can be read, and isn't while it's open for writing.
- A file is said to have the right kind of damage, beyond the rule on zeros.
- The right records are marked as possibly torn at either end, and the right files are said to have
  stopped early.
- A group is restored whenever it can be. The proofs allow any group to be refused for its header,
  count or name, or as an interrupted restore's leftover.
- A restored file has the right name, header and padding, its added records are in the order listed,
  and a whole version is copied exactly.
- OUT holds just the files that were made, and is absent or complete whatever fails. The right
  places are refused as OUT, and saving it touches nothing else.
- Apart from the count of ignored files, the report and OUT are just as they'd be with no `ignore`
  line and no ignored files.
- The report is worded correctly, and shows all that the survey found.
- The exit codes 0 and 1 are right, and a failed write to OUT gives 3 and not 2.
- The time grows in step with the files.
- The program doesn't panic. Indexes, arithmetic and the shape of a layout are checked at run time,
  wherever the compiler can't rule out a fault.

The tests scar generated files and compare the survey with what was done to them, compare the report
with the survey, and fail each call to a simulated disk in turn. They kill a restore and cut its
power at each write, and run two at once. The scripts in test/ use a real disk.

## Working on the program
A change has to pass `stet prove --thorough`, and then `stet test --thorough --scripts`. NOTES.md
has the rules that must always hold, and the small ones that this page leaves out.

A run starts in src/main.stet, and goes through the other modules in this order:

| Job | Modules |
|-|-|
| Read the layout and the roster | layout_file, layout, fields, names, roster |
| Find the files, and read each group | folders, walk, strays, grouping, reading, obstacles |
| See what's left of one file | examination, salvage, search, remnants, records |
| Judge a group | survey, versions, extras, losses, nameless, suspects |
| List the households to collect again | revisits |
| Make the restored files, and write OUT | restoration, merge, rebuild, destination, staging |
| Put it all into words | report |

The tests in src/end_to_end/ run the whole program on a simulated machine. Tests share the layouts
in src/samples.tests and the random files in src/drawn.tests, and scripts share test/harness.py.

Every check and build gives one `over-limits` warning, about src/destination.stet, and it's
expected. If a restore fails at its last step, the program moves OUT back to the hidden folder that
it was built in. The limits in package.stet allow that folder along with OUT, but the checker can't
see so. Quieting it would take the right to edit the whole folder above OUT.
