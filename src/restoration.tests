import ./obstacles { Obstacle }
import ./samples { checked, checked_file, layout_of, version, zeroed }
import ./versions { Version }

// Each group's files are given oldest first, and hold the same record.
fn outcomes(layout: Layout, groups: [(Str, Str)]) -> List<Text> {
  judged = groups.map(((name, files)) => {
    var found = List<Version>()
    for age, file in files.words().list() {
      found.push(version(layout, file, age, checked_file("A")))
    }

    Group.judge(layout, name, found, [])
  })

  restore_groups(Survey { layout, roster: [], groups: judged }).map(restoration => {
    match restoration {
      :restored(file) => file.name
      :refused(refusal) => "{refusal}"
    }
  })
}

test "a file takes the newest current file's name, or else the first pattern's" {
  layout = layout_of("current *.new *.da?\n{samples.checked_text}")
  expect outcomes(layout, [("a", "a.new a.da1 a.tmp"), ("east/b", "east/b.bak")])
    == ["a.da1", "east/b.new"]
}

test "a group that can't be named doesn't stop the others" {
  layout = layout_of("current *.da?\n{samples.checked_text}")
  expect outcomes(layout, [("a", "a.bak"), ("b", "b.da1")]) == ["no_name", "b.da1"]
}

test "no file takes the name of a restored subfolder" {
  groups: List<(Str, Str)> = [("a", "a.bak"), ("a.dat/in/b", "a.dat/in/b.dat"), ("b", "b.bak")]
  expect outcomes(checked, groups) == ["no_name", "a.dat/in/b.dat", "b.dat"]
}

test "what an interrupted restore left in the folder isn't restored" {
  left = "east/.partial-tree-of-out/tree/a"
  expect outcomes(checked, [(left, "{left}.dat"), ("a", "a.dat")]) == ["leftover", "a.dat"]
}

test "a group needs all of its files judged, and a whole version or a record" {
  whole = version(checked, "a.bak", 0, checked_file(""))
  unread = Obstacle { name: "a.dat", reason: "access is denied" }
  expect restore_group(checked, Group.judge(checked, "a", [whole], [])) is :restored(_)
  expect restore_group(checked, Group.judge(checked, "a", [whole], [unread]))
    == :refused(:not_judged)

  files = [("a.dat", zeroed(checked_file("A"), 9)), ("a.tmp", checked_file(""))]
  expect restore_group(checked, samples.group_of(checked, files)) == :refused(:no_records)
}
