# After the Power Cut

`powercut` surveys a field crew's folders for the scars of sudden power loss: files that end in
zeros, are cut short, or sit beside a half-finished twin. Given the record layout, it finds where
each file's valid data stops, recommends the version to keep, and lists the households whose details
must be collected again. It runs on Linux, and only reads.

    stet build -o tmp/powercut
    python3 example/make_crew.py tmp/crew
    tmp/powercut example/installs.layout tmp/crew

That prints:

    east/monday.dat: whole, 2 records

    east/tuesday:
      east/tuesday.dat      2027-01-05T16:00:00Z  ends in zeros; good for 478 of 572 bytes, 10 records
      east/tuesday.dat.bak  2027-01-05T10:00:00Z  whole, 9 records
      Keep east/tuesday.dat.bak.
      Newer records that can still be read:
        east/tuesday.dat at byte 431:  home=HH-20  date=20270105  sockets=6  meter=M-00000020  notes=roof needs a mast

    west/tuesday:
      west/tuesday.dat.tmp  2027-01-05T11:50:00Z  cut short; good for 102 of 120 bytes, 2 records
      west/tuesday.dat      2027-01-05T11:20:00Z  whole, 2 records
      Keep west/tuesday.dat.

    Collect again from 2 households:
      HH-21  damaged in east/tuesday.dat at byte 478
      HH-33  damaged in west/tuesday.dat.tmp at byte 102

    Lost with no trace of the household:
      east/tuesday  at least 1 record

    Surveyed 3 groups of files: 1 sound, 2 to look at.

A record that's wiped out completely doesn't say whose it was. To name those households too, add
`--roster FILE`, a list of the ones that were visited, with one on each line.

The exit code is 0 if all is sound, 1 if something needs a look, 2 if the survey couldn't start, and
3 if it's incomplete: a file couldn't be read or is still being written, or the report was lost.

## The layout
A file is an optional header, and then records of one size. This is example/installs.layout:

    current    *.dat
    temporary  *.dat.tmp .*.dat.??????
    backup     *.dat.bak *.dat~

    header
      magic     marker WIRE
      records   u32le count
    record
      home      text 8 zero-padded household
      date      u32le 20200101..20991231
      sockets   u8 0..40
      meter     text 10
      notes     text 20 zero-padded optional
      check     crc32le

The first lines say which files are related. In a pattern, `*` is the name that they share, and `?`
is any one character. Only `current` is required. Then each field has a name and a type, in order
and with no gaps. A word that starts with `#` begins a comment.

| Type | Allows |
|-|-|
| `text N` | N bytes of UTF-8 with no control characters, not all spaces. Add `zero-padded` to allow zeros at the end, and `optional` to allow a blank |
| `u8`, `i8`, `u16le`, `i32be` and so on, up to 64 bits | Any number, or those in a range that follows, such as `0..40` or `1..` |
| `marker WIRE`, `marker 0x0d0a` | Just those bytes |
| `crc32le`, `crc32be` | The CRC-32 (zlib's) of all that's before it in the header or record |
| `bytes N` | Anything |

One field of the record ends with `household`, and one of the header may end with `count`. A line
`spare zeros` allows zeros after the last record, for files that are made at their full size.

Damage can only be seen where the layout forbids it, so give the tightest one that's true. Without a
count, a file that's cut between two records may pass as whole. Without a checksum, so may a record
whose end turned to zeros that it's allowed to have.

## What's proved, and what's only tested
These are proved, for any run that doesn't panic:
- The program makes no file operation but reading.
- A good portion is empty, or is a valid header and then complete, valid records. It stops only at
  the header's count, or where no valid record follows.
- A file is called undamaged just if it isn't empty, has a valid header, has as many valid records
  as any count says, and has nothing after them but spare zeros that the layout allows.
- Zeros are blamed only if a rejected field ends in one, or they follow the last counted record and
  the layout has no spare zeros.
- The newest whole version is recommended. If there's none, it's the one with the most good records.
- Every record that was salvaged from a newer version is in the recommended good portion or is
  listed separately, and never both.
- A household that's named in a damaged record is among its group's losses, unless a record of it
  survives that's newer, or that agrees with what's left. Every loss is on the list to collect again.
- A survey with a damaged file isn't called sound, and one that noted a file or folder it couldn't
  read is called incomplete.

What those rest on is only tested: reading the layout, which bytes each field accepts and whether
zeros are the reason that it doesn't, finding and grouping files, noting the ones that can't be read,
ordering versions by age, the doubts about files with no count, salvaging records and names, and
passing each step's result to the next. So are the roster, the losses with no trace, and the printed
report.
One test scars generated files and compares the survey with what was
done to them, and the scripts in test/ use a real disk.

The survey is held in memory, which takes about six times the size of the files. 760,000 records in
37 MB took half a second. NOTES.md has the open questions and the finer rules.
