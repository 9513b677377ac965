// What a survey reports of each group, and of the households whose records are lost.
import server/scenarios { run_command, write_file }
import ../main { with_tool }
import ../samples { checked_file, checked_text, plain_file, wire_file, wire_text, with_spare_zeros }
import ../samples { zeroed }
import ./machine { printed, refused, write_files }

test "sound files take a line each" with scenarios {
  with_tool(() => {
    write_files([
      ("a.bak", checked_file("A")),
      ("a.dat", checked_file("A B")),
      ("north/a.dat", checked_file("C")),
      ("photo.jpg", []),
    ])
    expect run_command("checked crew") == printed(0, """
      a.dat: whole, 2 records
      north/a.dat: whole, 1 record

      Passed over 1 file that no pattern fits: photo.jpg
      Surveyed 2 groups of files: 2 sound, 0 to look at.
      """)
  })
}

test "a current file or a backup that counts 0 is whole" with scenarios {
  with_tool(() => {
    write_files([("a.dat", wire_file(0, ""))])
    expect run_command("wire crew") == printed(0, """
      a.dat: whole, 0 records

      Surveyed 1 group of files: 1 sound, 0 to look at.
      """)

    write_files([("b.dat.bak", wire_file(0, ""))])
    expect run_command("wire crew").stdout.contains("whole, 0 records\n  Keep b.dat.bak.")
  })
}

test "each version of a scarred group is described, and the best is recommended" with scenarios {
  with_tool(() => {
    write_files([
      ("a.bak", checked_file("A B")),
      ("a.dat", zeroed(checked_file("A B"), 16)),
      ("a.tmp", checked_file("A B")[..3]),
      ("b.dat", checked_file("C D")[..18]),
      ("c.dat", []),
    ])
    expect run_command("checked crew") == printed(1, """
      a:
        a.tmp  2027-01-05T08:03:00Z  cut short; good for 0 of 3 bytes, 0 records
        a.dat  2027-01-05T08:02:00Z  ends in zeros; good for 16 of 28 bytes, 1 record
        a.bak  2027-01-05T08:01:00Z  whole, 2 records
        Keep a.bak.

      b:
        b.dat  2027-01-05T08:04:00Z  cut short; good for 16 of 18 bytes, 1 record
        No version is known to be whole. Keep the first 16 bytes of b.dat.

      c:
        c.dat  2027-01-05T08:05:00Z  cut short; good for 0 of 0 bytes, 0 records
        No version can be recommended.

      Lost with no trace of the household:
        a  anything that a.tmp should have had past byte 3
        b  at least 1 record
        c  anything that c.dat should have had past byte 0

      Surveyed 3 groups of files: 0 sound, 3 to look at.
      """)
  })
}

test "records that the kept version lacks are listed apart from it" with scenarios {
  with_tool(() => {
    write_files([
      ("a.bak", checked_file("A Z")),
      ("a.dat", checked_file("A B")),
      ("a.tmp", checked_file("A=12 B C D")[..40]),
    ])
    expect run_command("checked crew") == printed(1, """
      a:
        a.tmp  2027-01-05T08:03:00Z  cut short; good for 40 of 40 bytes, 3 records
        a.dat  2027-01-05T08:02:00Z  whole, 2 records
        a.bak  2027-01-05T08:01:00Z  whole, 2 records
        Keep a.dat.
        Newer records that can still be read:
          a.tmp at byte 4:   home=A  sockets=12  meter=M12
          a.tmp at byte 28:  home=C  sockets=1   meter=M12
        Records that only older versions have:
          a.bak at byte 16:  home=Z  sockets=1  meter=M12

      Lost with no trace of the household:
        a  at least 1 record

      Surveyed 1 group of files: 0 sound, 1 to look at.
      """)
  })
}

test "with no count or checksum, the report says what it can't be sure of" with scenarios {
  with_tool(() => {
    write_files([
      ("a.bak", plain_file("A B")),
      ("a.dat", plain_file("A")),
      ("a.tmp", plain_file("A B")),
      ("b.dat", zeroed(plain_file("C D"), 6)),
    ])
    expect run_command("plain crew") == printed(1, """
      a:
        a.tmp  2027-01-05T08:03:00Z  a twin that may be unfinished, 2 records
        a.dat  2027-01-05T08:02:00Z  stops before the older a.bak does, 1 record
        a.bak  2027-01-05T08:01:00Z  whole, 2 records
        Keep a.bak.

      b:
        b.dat  2027-01-05T08:04:00Z  ends in zeros; good for 8 of 16 bytes, 1 record
        No version is known to be whole. Keep the first 8 bytes of b.dat.
        Check these, as the damage may reach into them:
          b.dat at byte 0:  home=C  sockets=1  meter=M

      Lost with no trace of the household:
        a  anything that a.tmp should have had past byte 16
        a  anything that a.dat should have had past byte 8
        b  at least 1 record

      Surveyed 2 groups of files: 0 sound, 2 to look at.
      """)
  })
}

test "each household that lost a record is listed once" with scenarios {
  with_tool(() => {
    write_files([
      ("a.bak", checked_file("Z")),
      ("a.dat", checked_file("Z=2")[..10]),
      ("b.dat", zeroed(checked_file("B"), 9)),
      ("c.dat", zeroed(checked_file("B"), 9)),
    ])
    expect run_command("checked crew").stdout.ends_with("""
      Collect again from 2 households:
        B  damaged in b.dat at byte 4, c.dat at byte 4
        Z  damaged in a.dat at byte 4; a.bak has another record of it

      Surveyed 3 groups of files: 0 sound, 3 to look at.

      """)
  })
}

test "an emptied file may have held more than its backup, but a stale twin is past" with scenarios {
  with_tool(() => {
    write_files([("a.tmp", []), ("a.bak", checked_file("A")), ("a.dat", [])])
    expect run_command("checked crew").stdout.contains("""
      Lost with no trace of the household:
        a  anything that a.dat should have had past byte 0

      Surveyed
      """)
  })
}

test "spare zeros don't hide that a file has turned to zeros, count and all" with scenarios {
  with_tool(() => {
    write_file("spare", with_spare_zeros(checked_text))
    write_files([("a.bak", checked_file("A")), ("a.dat", zeroed(checked_file("A B"), 0))])
    expect run_command("spare crew").stdout.contains("""
      Lost with no trace of the household:
        a  anything that a.dat should have had past byte 0

      Surveyed
      """)
  })
}

test "a file that's cut short may have held more, even if it has other damage first"
    with scenarios {
  with_tool(() => {
    write_files([("a.dat", zeroed(plain_file("A B C D E"), 8, 16)[..30])])
    expect run_command("plain crew").stdout.contains("a.dat should have had past byte 30")
  })
}

test "the roster names the households that have no record left" with scenarios {
  with_tool(() => {
    write_files([("a.dat", checked_file("A")), ("b.dat", checked_file("B"))])
    write_file("visited", "B\nA\n")
    expect run_command("checked crew --roster visited").exit_code == 0

    write_file("visited", "C\nB\nA\nC\n")
    expect run_command("checked crew --roster visited") == printed(1, """
      a.dat: whole, 1 record
      b.dat: whole, 1 record

      Collect again from 1 household:
        C  on the roster, but no record of it could be read

      Surveyed 2 groups of files: 2 sound, 0 to look at.
      """)
  })
}

test "if households are numbered, the roster is read as numbers, or is refused" with scenarios {
  with_tool(() => {
    write_file("layout", wire_text.replace("text 4", "u16le 1..999").replace("text 2", "u8 0..40"))
    write_files([("a.dat", wire_file(2, "") + [7, 0, 4, 12, 0, 0])])
    write_file("roster", "007\r\n\r\n12\r\n 30 \r\n")
    expect run_command("layout crew --roster roster") == printed(1, """
      a.dat: whole, 2 records

      Collect again from 1 household:
        30  on the roster, but no record of it could be read

      Surveyed 1 group of files: 1 sound, 0 to look at.
      """)

    write_files([("a.dat", wire_file(1, "") + [7, 0, 4])])
    write_file("roster", "7\nHH-12\n")
    expect run_command("layout crew --roster roster")
      == refused("roster:2: expected a household's number")
  })
}
