# Reviews

## 2027-01-07, at 00abcf1
Three bugs were found, and none is in `ignore`. The program wasn't changed.

### What was tried
- 1,500 random layouts, each with scarred groups. Each was surveyed and restored, OUT was surveyed,
  and it was all run again with ignored strays added. Nothing panicked, no source file changed,
  every OUT was sound, and the strays changed only the "Ignored" line.
- Odd names (not UTF-8, control characters, 255 bytes, 30 folders deep), links, pipes, a crew's
  folder inside another, times far from now, and a layout or a roster from a pipe.
- OUT through links and `..`, beside planted leftovers, and with writes that fail. Restores that
  were killed, two at once, and surveys while a file was being saved or replaced.
- Repeated records, every pair of lengths of two torn appends, and long records.
- Not tried: a real power cut, a file that's denied to the user, and running out of memory.

Files are given oldest first, and spaces in them only part the records. Unless another is named, the
layout is this:

    current *.dat
    temporary *.dat.tmp
    backup *.dat.bak
    header
      magic marker WIRE
      records u8 count
    record
      home text 4 household
      sockets text 2

### Bug 1: a newer record is dropped without a word if an earlier one has the same bytes
HH-1 is recorded with 4 sockets, then with 9, and then with 4 again. The next record is torn.

    a.dat.bak  WIRE \x02 HH-104 HH-109
    a.dat      WIRE \x04 HH-104 HH-109 HH-104 HH-20

**Right:** the record at byte 17 of a.dat is listed as newer, and `--restore` adds it, for 3
records. The backup has only two of HH-1's three. SPEC.md and rule 5 say that newer readable records
are listed, and step 3 of "Restoring" says that another visit is added. The program itself takes it
for a separate visit if it's torn: with `WIRE \x03 HH-104 HH-109 HH-10`, it sends the crew to HH-1.

**Seen:** the survey says "Keep a.dat.bak." and lists no newer record. The restore says "restored
from a.dat.bak, 2 records", with nothing added or held back. OUT has `HH-104 HH-109`, so its last
word on HH-1 is the wrong 9 sockets. Only HH-2 is to be collected again.

It's the same with example/installs.layout, for visits on one day, and within one file:
`WIRE \x04 HH-104`, six zeros, `HH-203 HH-203` has three readable records, and two are restored.

### Bug 2: two torn appends in a row make up a household, and hide the one that's lost
With example/installs.layout and the helpers in example/make_crew.py, a.dat is:

    installs([record(11), record(12)[:24], record(13, notes="roof needs a mast")[:40], record(14)])

**Right:** collect again from HH-12, and either name HH-13 too or count a record as lost with no
trace. README.md's Limits say that with a checksum such appends "name only the first household", and
warn of a wrong name only where there's no checksum.

**Seen:** "Collect again from 2 households", which are `HH-12` and `roof nee`. There's no "Lost with
no trace" list, so nothing shows that another real household's record is gone. With
`record(12)[:34], record(13)[:40]` the second is `M-000000`. With `record(12)[:4], record(13)[:20]`
the only one is `HH-1HH-1`.

### Bug 3: undamaged files with long records and spare zeros take over a minute
The layout has `spare zeros`, a header of `marker WIRE` and `u32le count`, and a record of
`u32le household`, `text 65528 zero-padded optional` and `crc32le`. There are 100 whole files, 13 MB
in all. Each has one record, with the text "mast", and then 65,536 spare zeros.

**Right:** about a second at most. README.md says that it's scars which are slow in records this
long, and there are none. With no spare zeros, ten files of two such records take under 0.1 s.

**Seen:** 76 s, for the right report. Records of 8 KB take 0.01 s a file, so few crews will meet it.

### For the owner to decide
Each of these was seen, and could hurt a crew. README.md or NOTES.md allows it. The first three come
from limits that you accepted before there was a `--restore`.

1. **A stale twin can get into OUT unremarked.** a.dat.bak is `WIRE \x02 HH-109 HH-203`, a.dat is
   `WIRE \x03 HH-109 HH-203 HH`, and a.dat.tmp is `WIRE \x01 HH-104`, which a clock that was set
   back makes the newest. OUT has only `HH-104`. `HH-109` is in both other files, and is neither
   shown nor held back. Should a twin ever supersede a record without its being listed?
2. **With no checksum, misread bytes get into OUT.** `WIRE \x03 HH-104 HH-2 HH-305 HH-401`
   is restored as `HH-104 HH-2HH -305HH`, with nothing to check, and OUT then surveys as sound. The
   crew is sent to "-401", and never hears of HH-3 or HH-4.
3. **A change that's torn is lost unseen.** With a.dat.bak `WIRE \x01 HH-104` and a.dat
   `WIRE \x01 HH-10`, "No household's details are known to be lost."
4. **A wiped record may not even be counted.** a.dat.bak is `WIRE \x02 HH-104 HH-203`. The crew
   corrects HH-2 to HH-9 and adds a household, and a.dat is `WIRE \x03 HH-104 HH-903` and six zeros.
   The old HH-2 is taken for the wiped one: "No household's details are known to be lost." It's the
   same if a record was deleted. Should the report say that a record was wiped, whoever's it was?
5. **An ignored file's twin or backup can still send the crew back.** With `ignore *-practice.dat`,
   a torn x-practice.dat.bak puts its household on the list. Should it be ignored with its file?
6. **An `ignore` pattern can miss without a warning.** `practice*.dat` doesn't fit practice.dat,
   which is then restored. In `ignore ._* #* settings.*`, the `#` starts a comment, so settings.dat
   isn't ignored, and its text is restored as a record.
7. **A second current file can vanish.** With `current ??-*.dat`, 01-east.dat (`WIRE \x01 HH-104`)
   and 02-east.dat (`WIRE \x01 HH-109`) are one sound group. The first is never mentioned, isn't in
   OUT, and the exit code is 0. It's the same with `current *.dat *.rec`.
8. **A subfolder that's a link is left out, with exit code 0.** It's only said to be a file that no
   pattern fits, and none of it is in OUT.
9. **An interrupted restore's hidden folder is surveyed as the crew's work,** if a folder above it
   is surveyed. Its half-written files send the crew back, and its records answer for the roster.
10. **Padding can add a record of household 0,** if the file already has one. With `spare zeros`, no
    header and a record of `u8 household` and `u8 0..40`, the bytes 1 4, 0 0, 2 99, 3 1 are said to
    be restored as 3 records, and OUT has 4.
11. **Some scarred files are called sound,** as the Limits say: one that's cut between records with
    no count, one whose end turned to allowed zeros with no checksum, and one of only spare zeros.

## 2027-01-07, a second review, at e80ba34
Three more bugs were found. The program wasn't changed, so the three above are still there, and the
numbers here carry on from them. Files and the layout are given as above, and `_` is a zero byte.

### What was tried
- 18,000 random groups whose true records were known, with cuts, zero tails and lost sectors. A
  third had records of 300 to 1,500 bytes. OUT, the households named and the number lost were
  compared with the truth. That found bug 6, and gap 13.
- Appends after a missing or torn header, damaged backups with no count, and second visits.
- Files and folders that are denied to the user, running out of memory, 3,000 folders with only 64
  open files allowed, paths of 6,000 bytes, hard links, and mapped or leased files. All were handled
  rightly, though another program's write lease holds the survey up for 45 s.
- Rosters with other line ends and encodings, households in other scripts, file names that differ
  only in bytes that aren't UTF-8, huge fields and counts, 1,000 backups, and 50 MB of noise.
- Memory: 12 MB of 6-byte records took 600 MB. That's 50 times their size, and README.md says seven.
- Not tried: a real power cut, another user's files, and any file system but ext4.

### Bug 4: an intact record after a missing or torn header is dropped without a word
The layout is example/installs.layout without its `count` line, and `record` is from
example/make_crew.py. A power cut left a.dat empty, and the crew's program went on appending to it.

    a.dat.bak  b"WIRE" + record(10)
    a.dat      record(11) + record(12)

**Right:** HH-11 and HH-12 are both listed as newer, and `--restore` adds both. HH-11's record is
complete, and its checksum is right. SPEC.md and rule 5 say that no newer readable record is left
out, and NOTES.md says that with a checksum they're "sought at every offset".

**Seen:** only HH-12 is listed and added, and "No household's details are known to be lost." HH-11
is in neither the report nor OUT. With a roster, it says of HH-11 that "no record of it could be
read". It's the same if a.dat starts with a torn header, `WI`. The record is also missed with the
unchanged example layout, after any of 0 to 7 bytes of the header.

### Bug 5: a file that stops before its backup does is called whole, if the backup is damaged early
The layout has no `count` line.

    a.dat.bak  ____ HH-104 HH-203 HH-305
    a.dat      WIRE HH-104 HH-203

**Right:** a.dat "stops before the older a.dat.bak does", anything past its byte 16 is lost with no
trace, and `--restore` adds HH-3. NOTES.md says that such a file isn't whole if an older version
"has the same households in order, and then more". README.md's Limits agree, and neither asks that
those records come before the older version's damage.

**Seen:** a.dat is "whole, 2 records", and "No household's details are known to be lost." HH-3 is
listed as older, but it's held back, and isn't in OUT. With a backup of
`WIRE HH-104 HH-203 ______ HH-401 HH-502`, a.dat is also called whole, and OUT lacks HH-4 and HH-5.

### Bug 6: a lost sector inside a long record sends the crew back, though the backup has it whole
The record is `home text 4 household` and `plan text 1500`. a.dat.bak is `WIRE \x01 HH-1` and 1,500
of `w`. a.dat is a copy of it, with bytes 512 to 1023 zeroed.

**Right:** no household is to be collected again. README.md says that one isn't "if an older record
agrees with what's left of its torn one", and every byte that's left agrees. The program gives that
answer if more is lost, with zeros from byte 512 to the end.

**Seen:** "Collect again from 1 household", which is HH-1. It's the same with a checksum, and if the
damaged copy is a twin beside a whole a.dat.

### For the owner to decide
As above, each was seen, and README.md, NOTES.md or a ticket allows it.

12. **A second visit that only a backup has can vanish, with exit code 0.** a.dat.bak is
    `WIRE \x03 HH-104 HH-203 HH-109`, and a.dat is `WIRE \x02 HH-104 HH-203`. The group is sound,
    and `HH-109` is neither shown nor restored. That also happens if the backup has the later time.
    Should it be listed, as a household that only the backup has is?
13. **With no checksum, a torn record can get into OUT in place of its intact copy.** With
    `notes text 4 zero-padded optional` for `sockets`, a.dat.bak is `WIRE \x02 HH-1mast HH`, and
    a.dat is `WIRE \x02 HH-1ma__ ________`. OUT has "ma", to be checked, and "mast" is held back.
14. **Visits can be restored in the wrong order, with no warning.** a.dat.bak is `WIRE \x01 HH-203`,
    a.dat is `WIRE \x04 HH-203 HH-104 HH-109 HH`, and a.dat.tmp is `WIRE \x03 HH-203 ______ HH-109`.
    OUT has `HH-203 HH-109 HH-104`, so its last word on HH-1 is the earlier visit.
15. **"At least 1 record" can be said to be lost when none is.** a.dat.bak is
    `WIRE \x02 HH-104 HH-203`, and a.dat is `WIRE \x03 ______ HH-203 HH-109`, with a second visit.
    The wiped record is in the backup, yet it's counted as lost, and the second visit is held back.
16. **One scar can make up household 0, even with a checksum.** There's no header, and the record is
    `u32le household`, `text 12` and `crc32le`. Of 26 records, the last has lost its first 12 bytes,
    up to the end of a sector. The crew is sent to "0", and the real loss isn't counted.
17. **A current file that's only a header is restored empty.** With a.dat.bak
    `WIRE \x02 HH-104 HH-203` and a.dat `WIRE \x00`, both records are held back. You ruled that such
    a file is whole before there was a `--restore`, but a program that writes its count last leaves
    one at a power cut.
18. **A roster that a power cut left empty is accepted without a word,** and the exit code is 0.
19. **Private records become readable by all.** A file of mode 600 in a folder of mode 700 is
    restored as 644 in 755, with the usual umask.
