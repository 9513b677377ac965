// What `ignore` lines leave out of a survey and a restore, and what they leave alone.
import server/scenarios { CommandResult, run_command, write_file }
import ../drawn { DrawnFile, Save }
import ../main { with_tool }
import ../samples { checked, checked_file, checked_text, wire_file, wire_text, zeros }
import ./machine {
  fail_each_disk_call, files_at, has_out, printed, refused, restore_writing, write_files,
}

// What a Mac leaves beside a file. Read as records, it names a household.
const mac_stray: List<u8> = concat([[0, 5, 0x16, 7, 0, 2, 0, 0], "Mac OS X        "])
const settings: List<u8> = copy "language=en\nvillage=east\n".bytes

// Writes "layout", which is "wire" with an `ignore` line after its patterns.
fn write_layout_ignoring(patterns: Str) {
  write_file("layout", wire_text.replace("header", "ignore {patterns}\nheader"))
}

// The same, with the names that editors and rsync give their backups and twins.
fn write_editors_layout_ignoring(patterns: Str) {
  related = "temporary .*.dat.??????\nbackup *.dat~\nignore {patterns}"
  write_file("layout", wire_text.replace("header", "{related}\nheader"))
}

// Each role has a name that ends in x, and one that doesn't. A group with no current file
// is restored under a name that ends in x.
const two_names_text = "current *.dax\ntemporary *.tmx\nbackup *.bax\n{checked_text}"

data MaybeStray { is_in_b: Bool, ends_in_x: Bool, file: DrawnFile }

fn MaybeStray.name(self) -> Text {
  endings = if @ends_in_x { ["bax", "dax", "tmx"] } else { ["bak", "dat", "tmp"] }
  "{if @is_in_b { "b" } else { "a" }}.{endings[Int(@file.role)]}"
}

fn MaybeStray.is_ignored_among(self, files: [MaybeStray]) -> Bool {
  group = files.filter(other => other.is_in_b == @is_in_b)
  current = group.filter(other => other.file.role == :current)
  (if current.is_empty() { group } else { current }).all(other => other.ends_in_x)
}

test "strays that are ignored don't make a healthy folder look damaged" with scenarios {
  with_tool(() => {
    write_layout_ignoring("._* settings.*")
    write_files([
      ("a.dat", wire_file(2, "HH-104HH-203")),
      ("._a.dat", mac_stray),
      ("east/settings.dat", settings),
    ])
    expect run_command("layout crew") == printed(0, """
      a.dat: whole, 2 records

      Ignored 2 files.
      Surveyed 1 group of files: 1 sound, 0 to look at.
      """)
    expect run_command("wire crew").stdout.ends_with("3 groups of files: 1 sound, 2 to look at.\n")
  })
}

test "an ignored file isn't passed over, case matters, and no folder is ignored" with scenarios {
  with_tool(() => {
    write_file("layout", "ignore *.jp?\n" + wire_text.replace("header", "ignore practice*\nheader"))
    write_files([
      ("practice-hill/b.dat", wire_file(1, "HH-902")),
      ("practice.jpg", ['x']),
      ("mast.jpg", ['x']),
      ("roof.JPG", ['x']),
      ("notes.txt", copy "ladder\n".bytes),
    ])
    expect run_command("layout crew") == printed(0, """
      practice-hill/b.dat: whole, 1 record

      Passed over 2 files that no pattern fits: notes.txt, roof.JPG
      Ignored 2 files.
      Surveyed 1 group of files: 1 sound, 0 to look at.
      """)
  })
}

test "a field may be named `ignore`, and nothing is said if no file is ignored" with scenarios {
  with_tool(() => {
    write_file("layout", wire_text.replace("header", "ignore ._*\nheader") + "\n  ignore bytes 1")
    write_files([("a.dat", wire_file(1, "HH-104x"))])
    expect run_command("layout crew") == printed(0, """
      a.dat: whole, 1 record

      Surveyed 1 group of files: 1 sound, 0 to look at.
      """)
  })
}

test "a survey can't start if every file is ignored, or an `ignore` pattern is bad" with scenarios {
  with_tool(() => {
    write_layout_ignoring("settings.*")
    write_files([("settings.dat", settings)])
    expect run_command(each("layout crew", "layout crew --restore out"))
      == refused("crew: no file fits the layout's patterns")
    expect not has_out()

    write_layout_ignoring("settings.dat")
    write_files([("a.dat", wire_file(1, "HH-104"))])
    expect run_command("layout crew")
      == refused("layout:4: `settings.dat` isn't a file's name with one `*` in it")
  })
}

test "an ignored file isn't restored, even if it's whole" with scenarios {
  with_tool(() => {
    write_layout_ignoring("._* practice*")
    write_files([
      ("practice.dat.bak", wire_file(1, "HH-901")),
      ("practice.dat", wire_file(1, "HH-901")),
      ("._a.dat", mac_stray),
      ("a.dat.bak", wire_file(1, "HH-104")),
      ("a.dat", wire_file(3, "HH-104HH-203HH-30")),
    ])
    expect restore_writing("layout crew", [("a.dat", wire_file(2, "HH-104HH-203"))])
      == printed(1, """
        a.dat: restored from a.dat.bak, 2 records
          Added:
            a.dat at byte 11:  home=HH-2  sockets=03

        Collect again from 1 household:
          HH-3  damaged in a.dat at byte 17

        Ignored 3 files.
        Surveyed 1 group of files: 0 sound, 1 to look at.
        Restored 1 group to out.
        """)
    expect run_command("wire out") == printed(0, """
      a.dat: whole, 2 records

      Surveyed 1 group of files: 1 sound, 0 to look at.
      """)
  })
}

test "a backup that fits an `ignore` pattern is surveyed with its file" with scenarios {
  with_tool(() => {
    write_editors_layout_ignoring("*~")
    write_files([
      ("a.dat~", wire_file(3, "HH-104HH-203HH-305")),
      ("a.dat", wire_file(3, "HH-104HH-2") + zeros(8)),
      ("notes.txt~", copy "ladder\n".bytes),
    ])
    expect restore_writing("layout crew", [("a.dat", wire_file(3, "HH-104HH-203HH-305"))])
      == printed(1, """
        a.dat: restored from a.dat~, 3 records

        No household's details are known to be lost.

        Ignored 1 file.
        Surveyed 1 group of files: 0 sound, 1 to look at.
        Restored 1 group to out.
        """)
  })
}

test "`ignore` keeps a surveyed file's twin, and takes away a stray's backup" with scenarios {
  with_tool(() => {
    write_editors_layout_ignoring(".* practice*.dat")
    write_files([
      ("a.dat", wire_file(2, "HH-104HH-203")),
      (".a.dat.Ab12Cd", wire_file(4, "HH-104HH-203HH-305HH-40")),
      ("._.a.dat.Ab12Cd", mac_stray),
      ("practice1.dat.bak", wire_file(2, "HH-801HH-90")),
      ("practice1.dat", wire_file(1, "HH-801")),
    ])
    expect restore_writing("layout crew", [("a.dat", wire_file(3, "HH-104HH-203HH-305"))])
      == printed(1, """
        a.dat: restored from a.dat, 3 records
          Added:
            .a.dat.Ab12Cd at byte 17:  home=HH-3  sockets=05

        Collect again from 1 household:
          HH-4  damaged in .a.dat.Ab12Cd at byte 23

        Ignored 3 files.
        Surveyed 1 group of files: 0 sound, 1 to look at.
        Restored 1 group to out.
        """)
  })
}

test "a lone backup that doesn't fit is restored, even under a name that does" with scenarios {
  with_tool(() => {
    write_layout_ignoring("*-test.dat")
    write_files([
      ("a-test.dat.bak", wire_file(1, "HH-901")),
      ("a-test.dat", wire_file(2, "HH-901HH-802")),
      ("b-test.dat.bak", wire_file(1, "HH-104")),
    ])
    expect restore_writing("layout crew", [("b-test.dat", wire_file(1, "HH-104"))])
      == printed(1, """
        b-test.dat: restored from b-test.dat.bak, 1 record

        No household's details are known to be lost.

        Ignored 2 files.
        Surveyed 1 group of files: 0 sound, 1 to look at.
        Restored 1 group to out.
        """)
  })
}

test "a lone backup is ignored by its own name, and not by the one that it would get"
    with scenarios {
  with_tool(() => {
    write_file("layout", wire_text.replace("header", "backup *.dat~\nignore *-test.dat *~\nheader"))
    write_files([
      ("a-test.dat.bak", wire_file(1, "HH-104")),
      ("b.dat~", wire_file(2, "HH-203HH-30")),
    ])
    restored = [("a-test.dat", wire_file(1, "HH-104"))]
    expect restore_writing("layout crew", restored) == printed(1, """
      a-test.dat: restored from a-test.dat.bak, 1 record

      No household's details are known to be lost.

      Ignored 1 file.
      Surveyed 1 group of files: 0 sound, 1 to look at.
      Restored 1 group to out.
      """)
  })
}

// Each stray would otherwise be a version in a group `b`, with the same households as `a`.
test "an ignored stray changes nothing but the count, whatever it holds" (
  current: Save,
  backup: Save,
  stray: DrawnFile,
) with scenarios {
  with_tool(() => {
    write_file("layout", "{stray.role} *.stray\nignore *y\n{checked_text}")
    write_file("visited", "a\nb\n")
    write_files([("a.bak", backup.on_disk(checked)), ("a.dat", current.on_disk(checked))])
    alone = run_command("checked crew --roster visited --restore alone")

    write_file("crew/b.stray", stray.save.on_disk(checked))
    report = alone.stdout.replace("Surveyed", "Ignored 1 file.\nSurveyed").replace("alone", "out")
    expect run_command("layout crew --roster visited --restore out")
      == CommandResult { ..alone, stdout: report }
    expect files_at("out/") == files_at("alone/")
  })
}

test "`ignore` only takes whole groups away, and changes nothing of the others" (
  drawn: List<MaybeStray>,
) with scenarios {
  files = Map.of(drawn.first_items(8), file => (file.name(), file)).values()
  with_tool(() => {
    write_file("unaware", two_names_text)
    write_file("layout", "ignore *x\n{two_names_text}")
    write_file("visited", "a\nb\n")
    surveyed = files.filter(file => not file.is_ignored_among(files))
    write_file("crew/c.dat", checked_file("C"))
    for file in surveyed {
      write_files([(file.name(), file.file.save.on_disk(checked))])
    }

    alone = run_command("unaware crew --roster visited --restore alone")

    ignored = files.filter(file => file.is_ignored_among(files))
    for file in ignored {
      write_file("crew/{file.name()}", file.file.save.on_disk(checked))
    }

    write_file("crew/notes.x", "ladder")
    count = "Ignored {(ignored.size + 1).with_noun("file", "files")}."
    report = alone.stdout.replace("Surveyed", "{count}\nSurveyed").replace("alone", "out")
    expect run_command("layout crew --roster visited --restore out")
      == CommandResult { ..alone, stdout: report }
    expect files_at("out/") == files_at("alone/")
  })
}

test "whichever call fails, a folder with a stray's name isn't dropped in silence" with scenarios {
  with_tool(() => {
    write_layout_ignoring("practice*")
    folder = each("practice-hill", "practice.dat")
    write_files([("a.dat", wire_file(1, "HH-104")), ("{folder}/b.dat", wire_file(1, "HH-20"))])
    complete = run_command("layout crew")
    expect complete.stdout.contains("HH-2  damaged in {folder}/b.dat")

    runs = fail_each_disk_call("layout crew")
    for run in runs {
      expect run == complete or run.exit_code is 2 | 3
      expect not run.stdout.contains("Ignored")
    }

    // Looking it up failed, and so did listing it.
    expect runs.count(run => run.stdout.contains("Couldn't judge {folder}:")) >= 2
  })
}

test "`ignore` doesn't change what's said of a surveyed group when a call fails" with scenarios {
  with_tool(() => {
    write_layout_ignoring("*.bak")
    write_files([("a.dat.bak", wire_file(1, "HH-104")), ("a.dat", wire_file(1, "HH-1"))])
    expect fail_each_disk_call("layout crew").map(run => (run.exit_code, run.stdout))
      == fail_each_disk_call("wire crew").map(run => (run.exit_code, run.stdout))
  })
}
