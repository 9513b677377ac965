// These tests, and those in end_to_end/, run the real main on a simulated machine.
import sim
import tasks
import server/scenarios {
  CommandResult, main_host, power_loss, read_file_bytes, run_command, write_file,
}
import ./samples {
  checked_file, checked_text, plain_file, plain_text, wire_file, wire_text, zeroed, zeros,
}
import ./end_to_end/machine {
  fail_each_disk_call, files_at, has_out, printed, refused, restore_writing, write_files,
}
import ./end_to_end/restores { two_groups_restored, write_two_groups }

pub fn with_tool(scene: fn()) {
  files: List<(Str, [u8])> = [
    ("checked", checked_text.bytes),
    ("plain", plain_text.bytes),
    ("wire", wire_text.bytes),
  ]
  scenarios.run(main, autostart: false, files: files, scene)
}

test "sound files take a line each" with scenarios {
  with_tool(() => {
    write_files([
      ("a.bak", checked_file("A")),
      ("a.dat", checked_file("A B")),
      ("north/a.dat", checked_file("C")),
      ("photo.jpg", []),
    ])
    expect run_command("checked crew") == printed(0, """
      a.dat: whole, 2 records
      north/a.dat: whole, 1 record

      Passed over 1 file that no pattern fits: photo.jpg
      Surveyed 2 groups of files: 2 sound, 0 to look at.
      """)
  })
}

test "each version of a scarred group is described, and the best is recommended" with scenarios {
  with_tool(() => {
    write_files([
      ("a.bak", checked_file("A B")),
      ("a.dat", zeroed(checked_file("A B"), 16)),
      ("a.tmp", checked_file("A B")[..3]),
      ("b.dat", checked_file("C D")[..18]),
      ("c.dat", []),
    ])
    expect run_command("checked crew") == printed(1, """
      a:
        a.tmp  2027-01-05T08:03:00Z  cut short; good for 0 of 3 bytes, 0 records
        a.dat  2027-01-05T08:02:00Z  ends in zeros; good for 16 of 28 bytes, 1 record
        a.bak  2027-01-05T08:01:00Z  whole, 2 records
        Keep a.bak.

      b:
        b.dat  2027-01-05T08:04:00Z  cut short; good for 16 of 18 bytes, 1 record
        No version is known to be whole. Keep the first 16 bytes of b.dat.

      c:
        c.dat  2027-01-05T08:05:00Z  cut short; good for 0 of 0 bytes, 0 records
        No version can be recommended.

      Lost with no trace of the household:
        a  anything that a.tmp should have had past byte 3
        b  at least 1 record
        c  anything that c.dat should have had past byte 0

      Surveyed 3 groups of files: 0 sound, 3 to look at.
      """)
  })
}

test "records that the kept version lacks are listed apart from it" with scenarios {
  with_tool(() => {
    write_files([
      ("a.bak", checked_file("A Z")),
      ("a.dat", checked_file("A B")),
      ("a.tmp", checked_file("A=12 B C D")[..40]),
    ])
    expect run_command("checked crew") == printed(1, """
      a:
        a.tmp  2027-01-05T08:03:00Z  cut short; good for 40 of 40 bytes, 3 records
        a.dat  2027-01-05T08:02:00Z  whole, 2 records
        a.bak  2027-01-05T08:01:00Z  whole, 2 records
        Keep a.dat.
        Newer records that can still be read:
          a.tmp at byte 4:   home=A  sockets=12  meter=M12
          a.tmp at byte 28:  home=C  sockets=1   meter=M12
        Records that only older versions have:
          a.bak at byte 16:  home=Z  sockets=1  meter=M12

      Lost with no trace of the household:
        a  at least 1 record

      Surveyed 1 group of files: 0 sound, 1 to look at.
      """)
  })
}

test "each household that lost a record is listed once" with scenarios {
  with_tool(() => {
    write_files([
      ("a.bak", checked_file("Z")),
      ("a.dat", checked_file("Z=2")[..10]),
      ("b.dat", zeroed(checked_file("B"), 9)),
      ("c.dat", zeroed(checked_file("B"), 9)),
    ])
    expect run_command("checked crew").stdout.ends_with("""
      Collect again from 2 households:
        B  damaged in b.dat at byte 4, c.dat at byte 4
        Z  damaged in a.dat at byte 4; a.bak has another record of it

      Surveyed 3 groups of files: 0 sound, 3 to look at.

      """)
  })
}

test "an emptied file may have held more than its backup, but a stale twin is past" with scenarios {
  with_tool(() => {
    write_files([("a.tmp", []), ("a.bak", checked_file("A")), ("a.dat", [])])
    expect run_command("checked crew").stdout.contains("""
      Lost with no trace of the household:
        a  anything that a.dat should have had past byte 0

      Surveyed
      """)
  })
}

test "spare zeros don't hide that a file has turned to zeros, count and all" with scenarios {
  with_tool(() => {
    write_file("spare", "{checked_text}\nspare zeros")
    write_files([("a.bak", checked_file("A")), ("a.dat", zeroed(checked_file("A B"), 0))])
    expect run_command("spare crew").stdout.contains("""
      Lost with no trace of the household:
        a  anything that a.dat should have had past byte 0

      Surveyed
      """)
  })
}

test "a file that's cut short may have held more, even if it has other damage first"
    with scenarios {
  with_tool(() => {
    write_files([("a.dat", zeroed(plain_file("A B C D E"), 8, 16)[..30])])
    expect run_command("plain crew").stdout.contains("a.dat should have had past byte 30")
  })
}

test "what a finished twin adds to a whole file is listed, and nothing is lost" with scenarios {
  with_tool(() => {
    write_files([
      ("a.dat", wire_file(2, "HH-104HH-203")),
      ("a.dat.tmp", wire_file(3, "HH-104HH-203HH-304")),
    ])
    expect run_command("wire crew") == printed(1, """
      a:
        a.dat.tmp  2027-01-05T08:02:00Z  a twin that may be unfinished, 3 records
        a.dat      2027-01-05T08:01:00Z  whole, 2 records
        Keep a.dat.
        Newer records that can still be read:
          a.dat.tmp at byte 17:  home=HH-3  sockets=04

      No household's details are known to be lost.

      Surveyed 1 group of files: 0 sound, 1 to look at.
      """)
  })
}

test "a whole file is kept over a stale twin that the clock makes newer" with scenarios {
  with_tool(() => {
    write_files([
      ("a.dat", wire_file(3, "HH-104HH-209HH-304")),
      ("a.dat.tmp", wire_file(2, "HH-104HH-203")),
    ])
    expect run_command("wire crew") == printed(1, """
      a:
        a.dat.tmp  2027-01-05T08:02:00Z  a twin that may be unfinished, 2 records
        a.dat      2027-01-05T08:01:00Z  whole, 3 records
        Keep a.dat.
        Newer records that can still be read:
          a.dat.tmp at byte 11:  home=HH-2  sockets=03

      No household's details are known to be lost.

      Surveyed 1 group of files: 0 sound, 1 to look at.
      """)
  })
}

test "a finished twin is kept if the current file is damaged" with scenarios {
  with_tool(() => {
    write_files([
      ("a.dat", wire_file(2, "HH-104HH-2\0\0")),
      ("a.dat.tmp", wire_file(3, "HH-104HH-203HH-304")),
    ])
    expect run_command("wire crew") == printed(1, """
      a:
        a.dat.tmp  2027-01-05T08:02:00Z  whole, 3 records
        a.dat      2027-01-05T08:01:00Z  ends in zeros; good for 11 of 17 bytes, 1 record
        Keep a.dat.tmp.

      No household's details are known to be lost.

      Surveyed 1 group of files: 0 sound, 1 to look at.
      """)
  })
}

test "a finished twin is kept if the current file is missing" with scenarios {
  with_tool(() => {
    write_files([
      ("a.dat.bak", wire_file(2, "HH-104HH-203")),
      ("a.dat.tmp", wire_file(3, "HH-104HH-203HH-304")),
    ])
    expect run_command("wire crew") == printed(1, """
      a:
        a.dat.tmp  2027-01-05T08:02:00Z  whole, 3 records
        a.dat.bak  2027-01-05T08:01:00Z  whole, 2 records
        Keep a.dat.tmp.

      No household's details are known to be lost.

      Surveyed 1 group of files: 0 sound, 1 to look at.
      """)
  })
}

test "a twin that's only a header doesn't replace a whole file, and may have held more"
    with scenarios {
  with_tool(() => {
    write_files([("a.dat", wire_file(3, "HH-104HH-209HH-304")), ("a.dat.tmp", wire_file(0, ""))])
    expect run_command("wire crew") == printed(1, """
      a:
        a.dat.tmp  2027-01-05T08:02:00Z  a twin that may be unfinished, 0 records
        a.dat      2027-01-05T08:01:00Z  whole, 3 records
        Keep a.dat.

      Lost with no trace of the household:
        a  anything that a.dat.tmp should have had past byte 5

      Surveyed 1 group of files: 0 sound, 1 to look at.
      """)
  })
}

test "a twin that's only a header isn't kept even if it's alone" with scenarios {
  with_tool(() => {
    write_files([("a.dat.tmp", wire_file(0, ""))])
    expect run_command("wire crew") == printed(1, """
      a:
        a.dat.tmp  2027-01-05T08:01:00Z  a twin that may be unfinished, 0 records
        No version can be recommended.

      Lost with no trace of the household:
        a  anything that a.dat.tmp should have had past byte 5

      Surveyed 1 group of files: 0 sound, 1 to look at.
      """)
  })
}

test "a whole backup is kept over a twin that's only a header" with scenarios {
  with_tool(() => {
    write_files([
      ("a.dat.bak", wire_file(1, "HH-104")),
      ("a.dat", wire_file(3, "HH-104HH-203HH-30")),
      ("a.dat.tmp", wire_file(0, "")),
    ])
    expect run_command("wire crew") == printed(1, """
      a:
        a.dat.tmp  2027-01-05T08:03:00Z  a twin that may be unfinished, 0 records
        a.dat      2027-01-05T08:02:00Z  cut short; good for 17 of 22 bytes, 2 records
        a.dat.bak  2027-01-05T08:01:00Z  whole, 1 record
        Keep a.dat.bak.
        Newer records that can still be read:
          a.dat at byte 11:  home=HH-2  sockets=03

      Collect again from 1 household:
        HH-3  damaged in a.dat at byte 17

      Lost with no trace of the household:
        a  anything that a.dat.tmp should have had past byte 5

      Surveyed 1 group of files: 0 sound, 1 to look at.
      """)
  })
}

test "a twin that's only a header is past, once a newer file is whole" with scenarios {
  with_tool(() => {
    write_files([("a.dat.tmp", wire_file(0, "")), ("a.dat", wire_file(1, "HH-104"))])
    expect run_command("wire crew").stdout.contains("No household's details are known to be lost.")
  })
}

test "a current file or a backup that counts 0 is whole" with scenarios {
  with_tool(() => {
    write_files([("a.dat", wire_file(0, ""))])
    expect run_command("wire crew") == printed(0, """
      a.dat: whole, 0 records

      Surveyed 1 group of files: 1 sound, 0 to look at.
      """)

    write_files([("b.dat.bak", wire_file(0, ""))])
    expect run_command("wire crew").stdout.contains("whole, 0 records\n  Keep b.dat.bak.")
  })
}

test "the roster names the households that have no record left" with scenarios {
  with_tool(() => {
    write_files([("a.dat", checked_file("A")), ("b.dat", checked_file("B"))])
    write_file("visited", "B\nA\n")
    expect run_command("checked crew --roster visited").exit_code == 0

    write_file("visited", "C\nB\nA\nC\n")
    expect run_command("checked crew --roster visited") == printed(1, """
      a.dat: whole, 1 record
      b.dat: whole, 1 record

      Collect again from 1 household:
        C  on the roster, but no record of it could be read

      Surveyed 2 groups of files: 2 sound, 0 to look at.
      """)
  })
}

test "with no count or checksum, the report says what it can't be sure of" with scenarios {
  with_tool(() => {
    write_files([
      ("a.bak", plain_file("A B")),
      ("a.dat", plain_file("A")),
      ("a.tmp", plain_file("A B")),
      ("b.dat", zeroed(plain_file("C D"), 6)),
    ])
    expect run_command("plain crew") == printed(1, """
      a:
        a.tmp  2027-01-05T08:03:00Z  a twin that may be unfinished, 2 records
        a.dat  2027-01-05T08:02:00Z  stops before the older a.bak does, 1 record
        a.bak  2027-01-05T08:01:00Z  whole, 2 records
        Keep a.bak.

      b:
        b.dat  2027-01-05T08:04:00Z  ends in zeros; good for 8 of 16 bytes, 1 record
        No version is known to be whole. Keep the first 8 bytes of b.dat.
        Check these, as the damage may reach into them:
          b.dat at byte 0:  home=C  sockets=1  meter=M

      Lost with no trace of the household:
        a  anything that a.tmp should have had past byte 16
        a  anything that a.dat should have had past byte 8
        b  at least 1 record

      Surveyed 2 groups of files: 0 sound, 2 to look at.
      """)
  })
}

test "a whole backup is kept, even if a twin's pattern of `?`s fits its name too" with scenarios {
  with_tool(() => {
    write_file("mkstemp", "temporary *.dat.??????\nbackup *.dat.backup\n{plain_text}")
    write_files([("a.dat.backup", plain_file("A")), ("a.dat", plain_file("A B C")[..20])])
    expect run_command("mkstemp crew").stdout.contains("Keep a.dat.backup.")
  })
}

test "a file or a folder that can't be read makes the survey incomplete" with scenarios {
  with_tool(() => {
    write_files([("a.bak", checked_file("A")), ("a.dat", checked_file("A B")), ("shut/b.dat", [])])
    main_host().edit_disk(disk => { disk.denied = ["crew/a.dat", "crew/shut"] })
    expect run_command("checked crew") == printed(3, """
      a:
        a.bak  2027-01-05T08:01:00Z  whole, 1 record
        Couldn't judge a.dat: access is denied
        Keep a.bak, unless a file that wasn't judged is better.

      Couldn't judge shut: access is denied
      Surveyed 1 group of files: 0 sound, 1 to look at.
      This survey is incomplete.
      """)
  })
}

test "a finished twin is kept only with a warning if the current file can't be read"
    with scenarios {
  with_tool(() => {
    write_files([("a.dat", checked_file("A B")), ("a.tmp", checked_file("A"))])
    main_host().edit_disk(disk => { disk.denied = ["crew/a.dat"] })
    run = run_command("checked crew")
    expect run.exit_code == 3
    expect run.stdout.contains("Keep a.tmp, unless a file that wasn't judged is better.")
  })
}

test "whichever call to the disk fails, the report is right or says it's lacking" with scenarios {
  with_tool(() => {
    write_files([
      ("a.bak", checked_file("A")),
      ("a.dat", checked_file("A B")),
      ("north/b.dat", checked_file("C")),
      ("north/b.tmp", checked_file("C D")[..22]),
    ])
    complete = run_command("checked crew")
    expect complete.exit_code == 1

    runs = fail_each_disk_call("checked crew")
    for run in runs {
      if run.exit_code == 3 {
        expect run.stdout.contains("Couldn't judge ")
        expect run.stdout.ends_with("This survey is incomplete.\n")
      } else if run.exit_code == 2 {
        expect run.stdout.is_empty() and run.stderr.starts_with("powercut: ")
      } else {
        expect run == complete
      }
    }

    expect runs.count(run => run.exit_code == 3) >= files_at("").size
  })
}

test "a survey that can't start says why" with scenarios {
  with_tool(() => {
    write_files([("photo.jpg", [])])
    write_file("typo", "current *.dat\nrecord\nhome")
    expect run_command("checked crew") == refused("crew: no file fits the layout's patterns")
    expect run_command("checked gone") == refused("gone: no such file or folder")
    expect run_command("gone crew") == refused("gone: no such file or folder")
    expect run_command("typo crew") == refused("typo:3: the line ends too soon after `home`")
    write_file("blank", "")
    expect run_command("blank crew")
      == refused("blank: no field of the record is marked `household`")
    write_file("numbered", "current *.dat\nrecord\nhome u8 household")
    expect run_command("numbered crew --roster typo")
      == refused("typo:1: expected a household's number")
    expect run_command("checked").exit_code == 2
  })
}

fn is_out_complete() -> Bool {
  files_at("out/") == Map.of(two_groups_restored(), ((name, bytes)) => ("{name}", bytes))
}

fn says_restored(run: CommandResult) -> Bool { run.stdout.contains("Restored ") }

test "whatever fails, OUT is absent or complete, and is on the disk if I'm told so" with scenarios {
  with_tool(() => {
    write_two_groups()
    crew = files_at("crew/")
    check_after_faults(simulate(() => run_command("wire crew --restore out")), crew)
  })
}

test "OUT keeps the other groups if a read fails and the report is lost too" with scenarios {
  with_tool(() => {
    write_two_groups()
    crew = files_at("crew/")
    faults = "error(Disk.stat_file, 2, failed(other)), error(output, 1)"
    run = simulate(replay: faults, () => run_command("wire crew --restore out"))
    expect run.exit_code == 3 and files_at("out/").keys() == ["east/a.dat"]
    check_after_faults(run, crew)
  })
}

test "OUT stays complete, with a warning, if it can't be synced or taken back" with scenarios {
  with_tool(() => {
    write_two_groups()
    crew = files_at("crew/")
    faults = "error(Disk.sync_yielding, 7, failed(other)), error(Fs.stat_path, 5, failed(other)), "
      + "late_power_loss(after_failed_sync, 1)"
    run = simulate(replay: faults, () => run_command("wire crew --restore out"))
    expect says_out_is_stuck(run) and is_out_complete()
    check_after_faults(run, crew)
  })
}

fn says_out_is_stuck(run: CommandResult) -> Bool {
  run.stderr.contains("don't rely on anything left there")
}

// `crew` has the crew's files as they were before the run.
fn check_after_faults(run: CommandResult, crew: Map<Text, List<u8>>) {
  disk_errors = Sim.disk_error_count()
  if run.stderr.contains("couldn't restore") {
    expect run.exit_code == 3 and (says_out_is_stuck(run) or not has_out())
  }

  power_loss()
  expect files_at("crew/") == crew
  expect disk_errors_implied(run) <= disk_errors
  check_report_against_out(run)
  if has_out() { check_files_in_out() } else { check_next_restore() }
}

// It takes a failed read to leave a group out of OUT. It takes two errors to leave OUT stuck: one
// in saving it, and one in taking it back.
fn disk_errors_implied(run: CommandResult) -> Int {
  groups_left_out = if has_out() { two_groups_restored().size - files_at("out/").size } else { 0 }
  groups_left_out + if says_out_is_stuck(run) { 2 } else { 0 }
}

// A report that was lost says nothing, and so it passes.
fn check_report_against_out(run: CommandResult) {
  is_incomplete = run.stdout.contains("This survey is incomplete.")
  if says_restored(run) { expect has_out() and (is_incomplete or is_out_complete()) }
  if not is_incomplete { return }
  for (name, _) in two_groups_restored() {
    expect run.stdout.contains("{name}: restored") == files_at("out/").has(name)
  }
}

fn check_files_in_out() {
  for name, bytes in files_at("out/") {
    expect two_groups_restored().any(file => file.0 == name and file.1 == bytes)
  }
}

// The next run has less to write, so anything that it took over would show.
fn check_next_restore() {
  expect run_command("wire crew/east --restore out").exit_code == 1
  expect files_at("out/").keys() == ["a.dat"]
  expect read_file_bytes("out/a.dat") == two_groups_restored()[1].1
}

test "if a change to the disk fails, the restore says so and leaves no OUT" with scenarios {
  with_tool(() => {
    write_two_groups()
    var failed_runs = 0
    for changes_before in 0..1000 {
      out = "out-{changes_before}"
      main_host().edit_disk(disk => { disk.failing_changes = [changes_before] })
      run = run_command("wire crew --restore {out}")
      if main_host().edit_disk(disk => not disk.failing_changes.is_empty()) { break }
      if says_restored(run) {
        expect run.exit_code == 1 and files_at("{out}/").size == 2
      } else {
        expect run.exit_code == 3 and run.stdout.is_empty()
        expect run.stderr.starts_with("powercut: couldn't restore: ")
        expect not main_host().edit_disk(disk => disk.is_folder(out))
        failed_runs += 1
      }
    }

    expect failed_runs >= 4
  })
}

test "a disk that stops syncing leaves no OUT" with scenarios {
  with_tool(() => {
    write_two_groups()
    main_host().edit_disk(disk => { disk.syncs_before_failure = each(0..8) })
    run = run_command("wire crew --restore out")
    expect says_restored(run) == has_out()
    expect run.exit_code == if has_out() { 1 } else { 3 }
    power_loss()
    expect is_out_complete() or not (has_out() or says_restored(run))
  })
}

test "a folder that was taken back doesn't stop the next run, or get into it" with scenarios {
  with_tool(() => {
    write_two_groups()

    // The disk fails later each time, so some run gets as far as the last sync, and twice.
    for syncs in 0..100 {
      main_host().edit_disk(disk => { disk.syncs_before_failure = syncs / 2 })
      if says_restored(run_command("wire crew --restore out")) { break }
      expect not has_out()
    }

    expect is_out_complete()
  })
}

test "a full disk is reported" with scenarios {
  with_tool(() => {
    write_two_groups()
    main_host().edit_disk(disk => { disk.free_bytes = 20 })
    expect restore_writing("wire crew", []) == CommandResult {
      exit_code: 3,
      stderr: "powercut: couldn't restore: east/a.dat: the disk is full\n",
    }

    expect not has_out()
  })
}

test "of two restores at once, just one writes OUT" with scenarios {
  with_tool(() => {
    write_two_groups()
    runs = simulate(only: [], () => tasks.map_index(2, _ => run_command("wire crew --restore out")))
    expect runs.count(run => says_restored(run)) == 1
    expect is_out_complete()
  })
}

test "if households are numbered, the roster is read as numbers, or is refused" with scenarios {
  with_tool(() => {
    write_file("layout", wire_text.replace("text 4", "u16le 1..999").replace("text 2", "u8 0..40"))
    write_files([("a.dat", wire_file(2, "") + [7, 0, 4, 12, 0, 0])])
    write_file("roster", "007\r\n\r\n12\r\n 30 \r\n")
    expect run_command("layout crew --roster roster") == printed(1, """
      a.dat: whole, 2 records

      Collect again from 1 household:
        30  on the roster, but no record of it could be read

      Surveyed 1 group of files: 1 sound, 0 to look at.
      """)

    write_files([("a.dat", wire_file(1, "") + [7, 0, 4])])
    write_file("roster", "7\nHH-12\n")
    expect run_command("layout crew --roster roster")
      == refused("roster:2: expected a household's number")
  })
}
