// What a restore writes to OUT and reports, on a disk that works.
import server/scenarios { main_host, run_command, write_file }
import ../main { with_tool }
import ../samples { checked_file, noted_fields, noted_records, wire_file, wire_text }
import ../samples { with_spare_zeros, zeros }
import ./machine { printed, refused, restore_writing, write_files }

const uncounted_text: Text = wire_text.replace("records u8 count", "")

pub fn write_two_groups() {
  write_files([
    ("b.dat", wire_file(1, "HH-902")),
    ("east/a.dat.bak", wire_file(2, "HH-104HH-203")),
    ("east/a.dat", wire_file(5, "HH-104HH-209HH-105HH-304HH-40")),
    ("notes.txt", copy "ladder\n".bytes),
  ])
}

pub fn two_groups_restored() -> List<(Str, List<u8>)> {
  [("b.dat", wire_file(1, "HH-902")), ("east/a.dat", wire_file(4, "HH-104HH-203HH-105HH-304"))]
}

test "a restore writes one whole file for each group, and only once" with scenarios {
  with_tool(() => {
    write_two_groups()
    expect restore_writing("wire crew", two_groups_restored()) == printed(1, """
      b.dat: restored from b.dat, 1 record
      east/a.dat: restored from east/a.dat.bak, 4 records
        Added:
          east/a.dat at byte 17:  home=HH-1  sockets=05
          east/a.dat at byte 23:  home=HH-3  sockets=04
        Held back:
          east/a.dat at byte 11:  home=HH-2  sockets=09

      Collect again from 1 household:
        HH-4  damaged in east/a.dat at byte 29

      Passed over 1 file that no pattern fits: notes.txt
      Surveyed 2 groups of files: 1 sound, 1 to look at.
      Restored 2 groups to out.
      """)
    expect restore_writing("wire crew", []) == refused("out: it already exists")
    expect run_command("wire out") == printed(0, """
      b.dat: whole, 1 record
      east/a.dat: whole, 4 records

      Surveyed 2 groups of files: 2 sound, 0 to look at.
      """)
  })
}

test "beside a whole version, a change and every older record are held back" with scenarios {
  with_tool(() => {
    write_file("roster", "HH-1\nHH-5\nHH-6\n")
    write_files([
      ("a.dat.bak", wire_file(2, "HH-104HH-502")),
      ("a.dat", wire_file(2, "HH-104HH-209")),
      ("a.dat.tmp", wire_file(3, "HH-104HH-203HH-304")),
    ])
    restored = [("a.dat", wire_file(3, "HH-104HH-209HH-304"))]
    expect restore_writing("wire crew --roster roster", restored) == printed(1, """
      a.dat: restored from a.dat, 3 records
        Added:
          a.dat.tmp at byte 17:  home=HH-3  sockets=04
        Held back:
          a.dat.tmp at byte 11:  home=HH-2  sockets=03
          a.dat.bak at byte 11:  home=HH-5  sockets=02

      Collect again from 1 household:
        HH-6  on the roster, but no record of it could be read

      Surveyed 1 group of files: 0 sound, 1 to look at.
      Restored 1 group to out.
      """)
  })
}

test "a group with no whole version is restored from what can be read" with scenarios {
  with_tool(() => {
    write_files([
      ("a.dat.bak", wire_file(4, "HH-104HH-203HH-502HH")),
      ("a.dat", wire_file(5, "HH-104HH-209HH-304") + zeros(12)),
      ("b.dat.tmp", wire_file(2, "HH-604HH-7")),
      ("c.dat", concat([zeros(11), "HH-804HH-901"])),
    ])
    restored = [
      ("a.dat", wire_file(4, "HH-104HH-209HH-304HH-502")),
      ("b.dat", wire_file(1, "HH-604")),
      ("c.dat", wire_file(2, "HH-804HH-901")),
    ]
    expect restore_writing("wire crew", restored) == printed(1, """
      a.dat: restored from a.dat, 4 records
        Added:
          a.dat.bak at byte 17:  home=HH-5  sockets=02
        Held back:
          a.dat.bak at byte 11:  home=HH-2  sockets=03
      b.dat: restored from b.dat.tmp, 1 record
      c.dat: restored, 2 records
        Added:
          c.dat at byte 11:  home=HH-8  sockets=04
          c.dat at byte 17:  home=HH-9  sockets=01

      Collect again from 1 household:
        HH-7  damaged in b.dat.tmp at byte 11

      Lost with no trace of the household:
        a  at least 1 record
        c  at least 1 record

      Surveyed 3 groups of files: 0 sound, 3 to look at.
      Restored 3 groups to out.
      """)
    expect run_command("wire out") == printed(0, """
      a.dat: whole, 4 records
      b.dat: whole, 1 record
      c.dat: whole, 2 records

      Surveyed 3 groups of files: 3 sound, 0 to look at.
      """)
  })
}

test "a record that the damage may reach into is restored, and is to be checked" with scenarios {
  with_tool(() => {
    write_file("layout", wire_text.replace("sockets text 2", "notes text 4 zero-padded optional"))
    write_files([("a.dat", wire_file(3, "HH-1roofHH-2ma") + zeros(10))])
    restored = [("a.dat", wire_file(2, "HH-1roofHH-2ma\0\0"))]
    expect restore_writing("layout crew", restored) == printed(1, """
      a.dat: restored from a.dat, 2 records
        Check these, as the damage may reach into them:
          a.dat at byte 13:  home=HH-2  notes=ma

      Lost with no trace of the household:
        a  at least 1 record

      Surveyed 1 group of files: 0 sound, 1 to look at.
      Restored 1 group to out.
      """)
  })
}

test "with no current file, a pattern gives the name, and the kept version the header"
    with scenarios {
  with_tool(() => {
    write_file(
      "layout",
      """
        current day-*.dat
        temporary new-*.dat
        backup old-*.dat
        header
          magic marker WIRE
          records u8 count
          team text 3
        record
          home text 4 household
          sockets text 2
        """,
    )
    write_files([
      ("east/old-5.dat", wire_file(1, "T-1HH-104")),
      ("east/new-5.dat", wire_file(3, "T-2HH-104HH-203")),
    ])
    restored = [("east/day-5.dat", wire_file(2, "T-1HH-104HH-203"))]
    expect restore_writing("layout crew", restored) == printed(1, """
      east/day-5.dat: restored from east/old-5.dat, 2 records
        Added:
          east/new-5.dat at byte 14:  home=HH-2  sockets=03

      Lost with no trace of the household:
        east/5  at least 1 record

      Surveyed 1 group of files: 0 sound, 1 to look at.
      Restored 1 group to out.
      """)
  })
}

test "a restored file is padded with spare zeros to the kept version's length" with scenarios {
  with_tool(() => {
    write_file("layout", with_spare_zeros(wire_text))
    write_files([
      ("a.dat.bak", wire_file(1, "HH-104") + zeros(18)),
      ("a.dat", wire_file(3, "HH-104HH-203HH-3") + zeros(8)),
    ])
    restored = [("a.dat", wire_file(2, "HH-104HH-203") + zeros(12))]
    expect restore_writing("layout crew", restored) == printed(1, """
      a.dat: restored from a.dat.bak, 2 records
        Added:
          a.dat at byte 11:  home=HH-2  sockets=03

      Collect again from 1 household:
        HH-3  damaged in a.dat at byte 17

      Surveyed 1 group of files: 0 sound, 1 to look at.
      Restored 1 group to out.
      """)
  })
}

test "an empty file is a loss only if it's newer, and five of those passed over are named"
    with scenarios {
  with_tool(() => {
    write_files([
      ("a.dat.bak", []),
      ("a.dat", wire_file(1, "HH-104")),
      ("b.dat.bak", wire_file(1, "HH-203")),
      ("b.dat", []),
    ])
    for number in 1..=6 { write_file("crew/{number}.jpg", "x") }
    restored = [("a.dat", wire_file(1, "HH-104")), ("b.dat", wire_file(1, "HH-203"))]
    expect restore_writing("wire crew", restored) == printed(1, """
      a.dat: restored from a.dat, 1 record
      b.dat: restored from b.dat.bak, 1 record

      Lost with no trace of the household:
        b  anything that b.dat should have had past byte 0

      Passed over 6 files that no pattern fits: 1.jpg, 2.jpg, 3.jpg, 4.jpg, 5.jpg, ...
      Surveyed 2 groups of files: 0 sound, 2 to look at.
      Restored 2 groups to out.
      """)
  })
}

test "a visit that repeats an earlier one is restored" with scenarios {
  with_tool(() => {
    write_files([
      ("a.dat.bak", wire_file(2, "HH-104HH-109")),
      ("a.dat", wire_file(4, "HH-104HH-109HH-104HH-20")),
    ])
    expect restore_writing("wire crew", [("a.dat", wire_file(3, "HH-104HH-109HH-104"))])
      == printed(1, """
        a.dat: restored from a.dat.bak, 3 records
          Added:
            a.dat at byte 17:  home=HH-1  sockets=04

        Collect again from 1 household:
          HH-2  damaged in a.dat at byte 23

        Surveyed 1 group of files: 0 sound, 1 to look at.
        Restored 1 group to out.
        """)
  })
}

test "each copy past the damage is added, but not one that the kept version has" with scenarios {
  with_tool(() => {
    write_files([
      ("a.dat", wire_file(4, "HH-104\0\0\0\0\0\0HH-203HH-203")),
      ("b.dat.bak", wire_file(2, "HH-501HH-501")),
      ("b.dat", wire_file(3, "HH-501HH-501HH-60")),
    ])
    restored = [
      ("a.dat", wire_file(3, "HH-104HH-203HH-203")),
      ("b.dat", wire_file(2, "HH-501HH-501")),
    ]
    expect restore_writing("wire crew", restored) == printed(1, """
      a.dat: restored from a.dat, 3 records
        Added:
          a.dat at byte 17:  home=HH-2  sockets=03
          a.dat at byte 23:  home=HH-2  sockets=03
      b.dat: restored from b.dat.bak, 2 records

      Collect again from 1 household:
        HH-6  damaged in b.dat at byte 17

      Lost with no trace of the household:
        a  at least 1 record

      Surveyed 2 groups of files: 0 sound, 2 to look at.
      Restored 2 groups to out.
      """)
  })
}

test "a second copy makes up for a torn one, and a change to it is held back" with scenarios {
  with_tool(() => {
    write_files([
      ("a.dat.bak", wire_file(2, "HH-104HH-104")),
      ("a.dat", wire_file(2, "HH-104HH-10")),
      ("b.dat.bak", wire_file(2, "HH-203HH-203")),
      ("b.dat", wire_file(3, "HH-203HH-209HH-30")),
    ])
    restored = [("a.dat", wire_file(2, "HH-104HH-104")), ("b.dat", wire_file(2, "HH-203HH-203"))]
    expect restore_writing("wire crew", restored) == printed(1, """
      a.dat: restored from a.dat.bak, 2 records
      b.dat: restored from b.dat.bak, 2 records
        Held back:
          b.dat at byte 11:  home=HH-2  sockets=09

      Collect again from 1 household:
        HH-3  damaged in b.dat at byte 17

      Surveyed 2 groups of files: 0 sound, 2 to look at.
      Restored 2 groups to out.
      """)
  })
}

test "a record that was appended to an empty file or a torn header is restored" with scenarios {
  with_tool(() => {
    write_file("layout", "{uncounted_text}\n{noted_fields}")
    write_files([
      ("a.dat.bak", concat(["WIRE", noted_records("HH-111")])),
      ("a.dat", noted_records("HH-211 HH-310")),
      ("b.dat.bak", concat(["WIRE", noted_records("HH-402")])),
      ("b.dat", concat(["WI", noted_records("HH-503 HH-603")])),
    ])
    restored = [
      ("a.dat", concat(["WIRE", noted_records("HH-111 HH-211 HH-310")])),
      ("b.dat", concat(["WIRE", noted_records("HH-402 HH-503 HH-603")])),
    ]
    expect restore_writing("layout crew", restored) == printed(1, """
      a.dat: restored from a.dat.bak, 3 records
        Added:
          a.dat at byte 0:   home=HH-2  sockets=11  notes=needs a mast
          a.dat at byte 22:  home=HH-3  sockets=10  notes=needs a mast
      b.dat: restored from b.dat.bak, 3 records
        Added:
          b.dat at byte 2:   home=HH-5  sockets=03  notes=needs a mast
          b.dat at byte 24:  home=HH-6  sockets=03  notes=needs a mast

      No household's details are known to be lost.

      Surveyed 2 groups of files: 0 sound, 2 to look at.
      Restored 2 groups to out.
      """)
  })
}

test "of two torn appends in a row, the first is named and the second is counted" with scenarios {
  with_tool(() => {
    write_file("layout", "{wire_text}\n{noted_fields}")
    torn = noted_records("HH-211")[..8] + noted_records("HH-310")[..19]
    appends = noted_records("HH-111") + torn + noted_records("HH-402")
    write_files([("a.dat", wire_file(4, "") + appends)])
    restored = [("a.dat", wire_file(2, "") + noted_records("HH-111 HH-402"))]
    expect restore_writing("layout crew", restored) == printed(1, """
      a.dat: restored from a.dat, 2 records
        Added:
          a.dat at byte 54:  home=HH-4  sockets=02  notes=needs a mast

      Collect again from 1 household:
        HH-2  damaged in a.dat at byte 27

      Lost with no trace of the household:
        a  at least 1 record

      Surveyed 1 group of files: 0 sound, 1 to look at.
      Restored 1 group to out.
      """)
  })
}

test "a file isn't whole if it stops before a backup whose header is gone" with scenarios {
  with_tool(() => {
    write_file("layout", uncounted_text)
    write_files([
      ("a.dat.bak", concat([zeros(4), "HH-104HH-203HH-305"])),
      ("a.dat", copy "WIREHH-104HH-203".bytes),
    ])
    expect restore_writing("layout crew", [("a.dat", copy "WIREHH-104HH-203HH-305".bytes)])
      == printed(1, """
        a.dat: restored from a.dat, 3 records
          Added:
            a.dat.bak at byte 16:  home=HH-3  sockets=05

        Lost with no trace of the household:
          a  anything that a.dat should have had past byte 16

        Surveyed 1 group of files: 0 sound, 1 to look at.
        Restored 1 group to out.
        """)
  })
}

test "a file isn't whole if its backup has further records past a hole" with scenarios {
  with_tool(() => {
    write_file("layout", uncounted_text)
    write_files([
      ("a.dat.bak", concat(["WIREHH-104HH-203", zeros(6), "HH-401HH-502"])),
      ("a.dat", copy "WIREHH-104HH-203".bytes),
    ])
    expect restore_writing("layout crew", [("a.dat", copy "WIREHH-104HH-203HH-401HH-502".bytes)])
      == printed(1, """
        a.dat: restored from a.dat, 4 records
          Added:
            a.dat.bak at byte 22:  home=HH-4  sockets=01
            a.dat.bak at byte 28:  home=HH-5  sockets=02

        Lost with no trace of the household:
          a  at least 1 record
          a  anything that a.dat should have had past byte 16

        Surveyed 1 group of files: 0 sound, 1 to look at.
        Restored 1 group to out.
        """)
  })
}

test "a group that can't be restored is shown as surveyed, and the others still are"
    with scenarios {
  with_tool(() => {
    write_file("two", wire_text.replace("u8 count", "u8 0..2 count"))
    write_files([
      ("a.dat", []),
      ("b.dat", wire_file(2, "HH-104HH-203")),
      ("b.dat.tmp", wire_file(1, "HH-304")),
      ("c.dat", wire_file(1, "HH-902")),
    ])
    expect restore_writing("two crew", [("c.dat", wire_file(1, "HH-902"))]) == printed(1, """
      a:
        a.dat  2027-01-05T08:01:00Z  cut short; good for 0 of 0 bytes, 0 records
        No version can be recommended.
        Not restored: it has no whole version, and no record that can be read.

      b:
        b.dat.tmp  2027-01-05T08:03:00Z  a twin that may be unfinished, 1 record
        b.dat      2027-01-05T08:02:00Z  whole, 2 records
        Keep b.dat.
        Newer records that can still be read:
          b.dat.tmp at byte 5:  home=HH-3  sockets=04
        Not restored: the header's count can't hold 3.

      c.dat: restored from c.dat, 1 record

      Lost with no trace of the household:
        a  anything that a.dat should have had past byte 0

      Surveyed 3 groups of files: 1 sound, 2 to look at.
      Restored 1 group to out.
      """)
  })
}

test "a restore exits as its survey does, and makes OUT even if it stays empty" with scenarios {
  with_tool(() => {
    write_files([("a.bak", checked_file("A")), ("a.dat", checked_file("A B"))])
    expect run_command("checked crew --restore sound").exit_code == 0

    main_host().edit_disk(disk => { disk.denied = ["crew/a.dat"] })
    expect restore_writing("checked crew", []) == printed(3, """
      a:
        a.bak  2027-01-05T08:01:00Z  whole, 1 record
        Couldn't judge a.dat: access is denied
        Keep a.bak, unless a file that wasn't judged is better.
        Not restored: one of its files couldn't be judged.

      Surveyed 1 group of files: 0 sound, 1 to look at.
      This survey is incomplete.
      Restored 0 groups to out.
      """)
    expect main_host().edit_disk(disk => disk.is_folder("out"))
  })
}

test "nothing is written if OUT can't be used, or the survey can't start" with scenarios {
  with_tool(() => {
    write_two_groups()
    write_file(".partial-tree-of-out/tree/a.dat", wire_file(1, "HH-104"))
    refusals: List<(Str, Str)> = [
      ("crew --restore crew", "crew: it already exists"),
      ("crew --restore plain", "plain: it already exists"),
      ("crew --restore crew/east/new", "crew/east/new: it's inside crew, which is being surveyed"),
      (". --restore out", "out: it's inside ., which is being surveyed"),
      ("crew --restore gone/out", "gone/out: it has no parent folder"),
      ("crew --restore plain/out", "plain/out: it isn't a folder"),
      ("gone --restore out", "gone: no such file or folder"),
      (
        ".partial-tree-of-out --restore out",
        ".partial-tree-of-out: an interrupted restore left it behind",
      ),
    ]
    disk_before = main_host().edit_disk(disk => (copy disk.files, copy disk.folders))
    for (arguments, message) in refusals {
      expect run_command("wire {arguments}") == refused(message)
      expect main_host().edit_disk(disk => (copy disk.files, copy disk.folders)) == disk_before
    }
  })
}
