// When a temporary twin is the version to keep, and what's said of one that isn't.
import server/scenarios { run_command, write_file }
import ../main { with_tool }
import ../samples { plain_file, plain_text, wire_file }
import ./machine { printed, write_files }

test "what a finished twin adds to a whole file is listed, and nothing is lost" with scenarios {
  with_tool(() => {
    write_files([
      ("a.dat", wire_file(2, "HH-104HH-203")),
      ("a.dat.tmp", wire_file(3, "HH-104HH-203HH-304")),
    ])
    expect run_command("wire crew") == printed(1, """
      a:
        a.dat.tmp  2027-01-05T08:02:00Z  a twin that may be unfinished, 3 records
        a.dat      2027-01-05T08:01:00Z  whole, 2 records
        Keep a.dat.
        Newer records that can still be read:
          a.dat.tmp at byte 17:  home=HH-3  sockets=04

      No household's details are known to be lost.

      Surveyed 1 group of files: 0 sound, 1 to look at.
      """)
  })
}

test "a whole file is kept over a stale twin that the clock makes newer" with scenarios {
  with_tool(() => {
    write_files([
      ("a.dat", wire_file(3, "HH-104HH-209HH-304")),
      ("a.dat.tmp", wire_file(2, "HH-104HH-203")),
    ])
    expect run_command("wire crew") == printed(1, """
      a:
        a.dat.tmp  2027-01-05T08:02:00Z  a twin that may be unfinished, 2 records
        a.dat      2027-01-05T08:01:00Z  whole, 3 records
        Keep a.dat.
        Newer records that can still be read:
          a.dat.tmp at byte 11:  home=HH-2  sockets=03

      No household's details are known to be lost.

      Surveyed 1 group of files: 0 sound, 1 to look at.
      """)
  })
}

test "a finished twin is kept if the current file is damaged" with scenarios {
  with_tool(() => {
    write_files([
      ("a.dat", wire_file(2, "HH-104HH-2\0\0")),
      ("a.dat.tmp", wire_file(3, "HH-104HH-203HH-304")),
    ])
    expect run_command("wire crew") == printed(1, """
      a:
        a.dat.tmp  2027-01-05T08:02:00Z  whole, 3 records
        a.dat      2027-01-05T08:01:00Z  ends in zeros; good for 11 of 17 bytes, 1 record
        Keep a.dat.tmp.

      No household's details are known to be lost.

      Surveyed 1 group of files: 0 sound, 1 to look at.
      """)
  })
}

test "a finished twin is kept if the current file is missing" with scenarios {
  with_tool(() => {
    write_files([
      ("a.dat.bak", wire_file(2, "HH-104HH-203")),
      ("a.dat.tmp", wire_file(3, "HH-104HH-203HH-304")),
    ])
    expect run_command("wire crew") == printed(1, """
      a:
        a.dat.tmp  2027-01-05T08:02:00Z  whole, 3 records
        a.dat.bak  2027-01-05T08:01:00Z  whole, 2 records
        Keep a.dat.tmp.

      No household's details are known to be lost.

      Surveyed 1 group of files: 0 sound, 1 to look at.
      """)
  })
}

test "a twin that's only a header doesn't replace a whole file, and may have held more"
    with scenarios {
  with_tool(() => {
    write_files([("a.dat", wire_file(3, "HH-104HH-209HH-304")), ("a.dat.tmp", wire_file(0, ""))])
    expect run_command("wire crew") == printed(1, """
      a:
        a.dat.tmp  2027-01-05T08:02:00Z  a twin that may be unfinished, 0 records
        a.dat      2027-01-05T08:01:00Z  whole, 3 records
        Keep a.dat.

      Lost with no trace of the household:
        a  anything that a.dat.tmp should have had past byte 5

      Surveyed 1 group of files: 0 sound, 1 to look at.
      """)
  })
}

test "a twin that's only a header isn't kept even if it's alone" with scenarios {
  with_tool(() => {
    write_files([("a.dat.tmp", wire_file(0, ""))])
    expect run_command("wire crew") == printed(1, """
      a:
        a.dat.tmp  2027-01-05T08:01:00Z  a twin that may be unfinished, 0 records
        No version can be recommended.

      Lost with no trace of the household:
        a  anything that a.dat.tmp should have had past byte 5

      Surveyed 1 group of files: 0 sound, 1 to look at.
      """)
  })
}

test "a whole backup is kept over a twin that's only a header" with scenarios {
  with_tool(() => {
    write_files([
      ("a.dat.bak", wire_file(1, "HH-104")),
      ("a.dat", wire_file(3, "HH-104HH-203HH-30")),
      ("a.dat.tmp", wire_file(0, "")),
    ])
    expect run_command("wire crew") == printed(1, """
      a:
        a.dat.tmp  2027-01-05T08:03:00Z  a twin that may be unfinished, 0 records
        a.dat      2027-01-05T08:02:00Z  cut short; good for 17 of 22 bytes, 2 records
        a.dat.bak  2027-01-05T08:01:00Z  whole, 1 record
        Keep a.dat.bak.
        Newer records that can still be read:
          a.dat at byte 11:  home=HH-2  sockets=03

      Collect again from 1 household:
        HH-3  damaged in a.dat at byte 17

      Lost with no trace of the household:
        a  anything that a.dat.tmp should have had past byte 5

      Surveyed 1 group of files: 0 sound, 1 to look at.
      """)
  })
}

test "a twin that's only a header is past, once a newer file is whole" with scenarios {
  with_tool(() => {
    write_files([("a.dat.tmp", wire_file(0, "")), ("a.dat", wire_file(1, "HH-104"))])
    expect run_command("wire crew").stdout.contains("No household's details are known to be lost.")
  })
}

test "a whole backup is kept, even if a twin's pattern of `?`s fits its name too" with scenarios {
  with_tool(() => {
    write_file("mkstemp", "temporary *.dat.??????\nbackup *.dat.backup\n{plain_text}")
    write_files([("a.dat.backup", plain_file("A")), ("a.dat", plain_file("A B C")[..20])])
    expect run_command("mkstemp crew").stdout.contains("Keep a.dat.backup.")
  })
}
