import ./samples { layout_of }

// Returns those of the files that the patterns leave out.
fn strays(patterns: Str, files: Str) -> Text {
  layout = layout_of("current *.rec\nignore {patterns}\n{samples.plain_text}")
  names = files.words().map(name => "{name}")
  found = find_strays(layout, names.map(name => FoundFile { name }))
  names.filter(name => found.has(name)).join(" ")
}

test "a group is ignored just if all its current files fit" {
  expect strays("*.dat", "a.dat a.bak a.tmp") == "a.dat a.bak a.tmp"
  expect strays("*.bak *.tmp", "a.dat a.bak a.tmp") == ""
  expect strays("*.dat *.bak", "a.dat a.rec a.bak") == ""
}

test "a group with no current file is ignored just if all its files fit" {
  expect strays("*.bak", "a.bak a.tmp b.bak") == "b.bak"
  expect strays("*.bak *.tmp", "a.bak a.tmp east/a.dat") == "a.bak a.tmp"
}

test "a file of no group goes by its own name" {
  expect strays("a*", "a.dat a.jpg b.jpg") == "a.dat a.jpg"
}

test "a stray that may be a folder is noted and isn't counted, but any other such file is surveyed" {
  layout = layout_of("ignore ._*\n{samples.plain_text}")
  denied = ["._b.dat", "b.dat", "._a.dat"].map(name => Obstacle { name, reason: "denied" })
  files = [FoundFile { name: "._c.dat" }, FoundFile { name: "c.dat" }]
    + denied.map(noted => FoundFile { name: noted.name, failed_lookup: noted })
  expect select_files(layout, files) == Selection {
    to_survey: ["b.dat", "c.dat"],
    possible_folders: [denied[0], denied[2]],
    ignored_files: 1,
  }
}
