// What a survey or a restore does if the disk or the power fails, or another run is under way.
import sim
import tasks
import server/scenarios { CommandResult, main_host, power_loss, read_file_bytes, run_command }
import ../main { with_tool }
import ../samples { checked_file }
import ./machine { fail_each_disk_call, files_at, has_out, printed, restore_writing, write_files }
import ./restores { two_groups_restored, write_two_groups }

fn is_out_complete() -> Bool {
  files_at("out/") == Map.of(two_groups_restored(), ((name, bytes)) => ("{name}", bytes))
}

fn says_restored(run: CommandResult) -> Bool { run.stdout.contains("Restored ") }

fn says_out_is_stuck(run: CommandResult) -> Bool {
  run.stderr.contains("don't rely on anything left there")
}

// `crew` has the crew's files as they were before the run.
fn check_after_faults(run: CommandResult, crew: Map<Text, List<u8>>) {
  disk_errors = Sim.disk_error_count()
  if run.stderr.contains("couldn't restore") {
    expect run.exit_code == 3 and (says_out_is_stuck(run) or not has_out())
  }

  power_loss()
  expect files_at("crew/") == crew
  expect disk_errors_implied(run) <= disk_errors
  check_report_against_out(run)
  if has_out() { check_files_in_out() } else { check_next_restore() }
}

// It takes a failed read to leave a group out of OUT. It takes two errors to leave OUT stuck: one
// in saving it, and one in taking it back.
fn disk_errors_implied(run: CommandResult) -> Int {
  groups_left_out = if has_out() { two_groups_restored().size - files_at("out/").size } else { 0 }
  groups_left_out + if says_out_is_stuck(run) { 2 } else { 0 }
}

// A report that was lost says nothing, and so it passes.
fn check_report_against_out(run: CommandResult) {
  is_incomplete = run.stdout.contains("This survey is incomplete.")
  if says_restored(run) { expect has_out() and (is_incomplete or is_out_complete()) }
  if not is_incomplete { return }
  for (name, _) in two_groups_restored() {
    expect run.stdout.contains("{name}: restored") == files_at("out/").has(name)
  }
}

fn check_files_in_out() {
  for name, bytes in files_at("out/") {
    expect two_groups_restored().any(file => file.0 == name and file.1 == bytes)
  }
}

// The next run has less to write, so anything that it took over would show.
fn check_next_restore() {
  expect run_command("wire crew/east --restore out").exit_code == 1
  expect files_at("out/").keys() == ["a.dat"]
  expect read_file_bytes("out/a.dat") == two_groups_restored()[1].1
}

test "a file or a folder that can't be read makes the survey incomplete" with scenarios {
  with_tool(() => {
    write_files([("a.bak", checked_file("A")), ("a.dat", checked_file("A B")), ("shut/b.dat", [])])
    main_host().edit_disk(disk => { disk.denied = ["crew/a.dat", "crew/shut"] })
    expect run_command("checked crew") == printed(3, """
      a:
        a.bak  2027-01-05T08:01:00Z  whole, 1 record
        Couldn't judge a.dat: access is denied
        Keep a.bak, unless a file that wasn't judged is better.

      Couldn't judge shut: access is denied
      Surveyed 1 group of files: 0 sound, 1 to look at.
      This survey is incomplete.
      """)
  })
}

test "a finished twin is kept only with a warning if the current file can't be read"
    with scenarios {
  with_tool(() => {
    write_files([("a.dat", checked_file("A B")), ("a.tmp", checked_file("A"))])
    main_host().edit_disk(disk => { disk.denied = ["crew/a.dat"] })
    run = run_command("checked crew")
    expect run.exit_code == 3
    expect run.stdout.contains("Keep a.tmp, unless a file that wasn't judged is better.")
  })
}

test "whichever call to the disk fails, the report is right or says it's lacking" with scenarios {
  with_tool(() => {
    write_files([
      ("a.bak", checked_file("A")),
      ("a.dat", checked_file("A B")),
      ("north/b.dat", checked_file("C")),
      ("north/b.tmp", checked_file("C D")[..22]),
    ])
    complete = run_command("checked crew")
    expect complete.exit_code == 1

    runs = fail_each_disk_call("checked crew")
    for run in runs {
      if run.exit_code == 3 {
        expect run.stdout.contains("Couldn't judge ")
        expect run.stdout.ends_with("This survey is incomplete.\n")
      } else if run.exit_code == 2 {
        expect run.stdout.is_empty() and run.stderr.starts_with("powercut: ")
      } else {
        expect run == complete
      }
    }

    expect runs.count(run => run.exit_code == 3) >= files_at("").size
  })
}

test "whatever fails, OUT is absent or complete, and is on the disk if I'm told so" with scenarios {
  with_tool(() => {
    write_two_groups()
    crew = files_at("crew/")
    check_after_faults(simulate(() => run_command("wire crew --restore out")), crew)
  })
}

test "OUT keeps the other groups if a read fails and the report is lost too" with scenarios {
  with_tool(() => {
    write_two_groups()
    crew = files_at("crew/")
    faults = "error(Disk.stat_file, 2, failed(other)), error(output, 1)"
    run = simulate(replay: faults, () => run_command("wire crew --restore out"))
    expect run.exit_code == 3 and files_at("out/").keys() == ["east/a.dat"]
    check_after_faults(run, crew)
  })
}

test "OUT stays complete, with a warning, if it can't be synced or taken back" with scenarios {
  with_tool(() => {
    write_two_groups()
    crew = files_at("crew/")
    faults = "error(Disk.sync_yielding, 7, failed(other)), error(Fs.stat_path, 5, failed(other)), "
      + "late_power_loss(after_failed_sync, 1)"
    run = simulate(replay: faults, () => run_command("wire crew --restore out"))
    expect says_out_is_stuck(run) and is_out_complete()
    check_after_faults(run, crew)
  })
}

test "if a change to the disk fails, the restore says so and leaves no OUT" with scenarios {
  with_tool(() => {
    write_two_groups()
    var failed_runs = 0
    for changes_before in 0..1000 {
      out = "out-{changes_before}"
      main_host().edit_disk(disk => { disk.failing_changes = [changes_before] })
      run = run_command("wire crew --restore {out}")
      if main_host().edit_disk(disk => not disk.failing_changes.is_empty()) { break }
      if says_restored(run) {
        expect run.exit_code == 1 and files_at("{out}/").size == 2
      } else {
        expect run.exit_code == 3 and run.stdout.is_empty()
        expect run.stderr.starts_with("powercut: couldn't restore: ")
        expect not main_host().edit_disk(disk => disk.is_folder(out))
        failed_runs += 1
      }
    }

    expect failed_runs >= 4
  })
}

test "a disk that stops syncing leaves no OUT" with scenarios {
  with_tool(() => {
    write_two_groups()
    main_host().edit_disk(disk => { disk.syncs_before_failure = each(0..8) })
    run = run_command("wire crew --restore out")
    expect says_restored(run) == has_out()
    expect run.exit_code == if has_out() { 1 } else { 3 }
    power_loss()
    expect is_out_complete() or not (has_out() or says_restored(run))
  })
}

test "a folder that was taken back doesn't stop the next run, or get into it" with scenarios {
  with_tool(() => {
    write_two_groups()

    // The disk fails later each time, so some run gets as far as the last sync, and twice.
    for syncs in 0..100 {
      main_host().edit_disk(disk => { disk.syncs_before_failure = syncs / 2 })
      if says_restored(run_command("wire crew --restore out")) { break }
      expect not has_out()
    }

    expect is_out_complete()
  })
}

test "a full disk is reported" with scenarios {
  with_tool(() => {
    write_two_groups()
    main_host().edit_disk(disk => { disk.free_bytes = 20 })
    expect restore_writing("wire crew", []) == CommandResult {
      exit_code: 3,
      stderr: "powercut: couldn't restore: east/a.dat: the disk is full\n",
    }

    expect not has_out()
  })
}

test "of two restores at once, just one writes OUT" with scenarios {
  with_tool(() => {
    write_two_groups()
    runs = simulate(only: [], () => tasks.map_index(2, _ => run_command("wire crew --restore out")))
    expect runs.count(run => says_restored(run)) == 1
    expect is_out_complete()
  })
}
