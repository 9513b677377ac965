// These tests save known records, scar the files, and compare the survey with what was really done.
import codec
import ./drawn { DrawnFile, Home, Save, Scar, Sockets, TailSave, drawn_group }
import ./report
import ./restoration { restore_groups }
import ./revisits { list_revisits }
import ./samples { checked, checked_record, checked_spare, group_of, header, layout_of }
import ./samples { noted_fields, noted_records, plain, zeroed }

fn Save.is_whole(self) -> Bool { @on_disk(checked) == @intended() }

// Returns how many bytes reached the disk before the first that didn't.
fn Save.written(self) -> Int { @on_disk(checked).common_prefix(@intended()).size }

fn Save.intact_records(self) -> List<List<u8>> { copy @records()[..max(@written() - 4, 0) / 12] }

fn survey_of(layout: Layout, take group: Group) -> Survey {
  Survey { layout, roster: [], groups: [group] }
}

test "the survey agrees with what happened to the files" (
  backup: TailSave,
  current: TailSave,
  twin: TailSave,
) {
  files = [
    ("a.bak", backup.on_disk(checked)),
    ("a.dat", current.on_disk(checked)),
    ("a.tmp", twin.on_disk(checked)),
  ]
  group = group_of(checked, files)
  saves = [twin, current, backup]
  is_twin_whole = twin.is_whole() and not twin.records().is_empty() and not current.is_whole()
  are_whole = [is_twin_whole, current.is_whole(), backup.is_whole()]
  for position, save in saves {
    expect group.versions[position].is_whole() == are_whole[position]
    expect group.versions[position].good_records().map(record => record.bytes)
      == save.intact_records()
  }

  if are_whole.find(true) is some(whole) {
    expect group.kept == whole

    // Each copy in a newer file uses up one that's kept or already listed, or else is listed
    // itself.
    var listed = List<List<u8>>()
    for save in saves[..whole] {
      var unmatched = saves[whole].records() + listed
      for record in save.intact_records() {
        if unmatched.find(record) is some(at) { unmatched.remove(at) } else { listed.push(record) }
      }
    }

    expect group.extras.newer.map(survivor => survivor.record.bytes) == listed
  }

  intact = saves.flat_map(save => save.intact_records())
  readable = Set.of(intact.map(record => record[0]))
  expect Set.of(group.survivors().map(survivor => survivor.record.bytes[0])) == readable

  // Only a household whose record was torn is revisited, and it is if it has no other record.
  revisited = list_revisits(survey_of(checked, group)).map(revisit => revisit.household[0])
  var torn = Set<u8>()
  for save in saves {
    next = save.intact_records().size
    if save.written() >= 4 + 12 * next + 4 { torn.add(save.records()[next][0]) }
  }

  expect torn.has_all(Set.of(revisited))
  expect Set.of(revisited).has_all(torn.difference(readable))
}

// Returns the words of each line that's indented below this heading of the report.
fn section(text: Str, heading: Str) -> List<List<Text>> {
  lines = text.lines()
  at = lines.find_where(line => line.trim().starts_with(heading)) else return []
  indent = lines[at].size - lines[at].trim_start().size
  below = lines[at + 1..]
  end = below.find_where(line => line.size - line.trim_start().size <= indent) else below.size
  below[..end].map(line => line.words().map(word => "{word}"))
}

fn rows(group: Group, survivors: [Survivor]) -> List<List<Text>> {
  survivors.map(survivor => {
    record = survivor.record
    meter = record.bytes[5..8].filter(byte => byte != 0).utf8_lossy()
    place = "{group.versions[survivor.version].name} at byte {record.offset}:"
    values = "home={record.household} sockets={record.bytes[4]} meter={meter}"
    "{place} {values}".words().map(word => "{word}")
  })
}

// The proofs stop at the Survey, so this checks that the words say the same.
test "the report says all that the survey found" (backup: Save, current: Save, twin: Save?) {
  var saves: List<(Str, Save)> = [("a.bak", backup), ("a.dat", current)]
  if twin is some(save) { saves.push(("a.tmp", save)) }
  check_report(checked, saves.map(((name, save)) => (name, save.on_disk(checked))))
  check_report(plain, saves.map(((name, save)) => (name, save.on_disk(plain))))
}

fn check_report(layout: Layout, files: [(Str, List<u8>)]) {
  group = group_of(layout, files)
  survey = Survey { layout, roster: ["a", "z"], groups: [group] }
  text = report.render(survey)
  expect section(text, "Newer records") == rows(group, group.extras.newer)
  expect section(text, "Records that only older") == rows(group, group.extras.older)
  expect section(text, "Check these") == rows(group, group.suspects)
  expect section(text, "Collect again").map(row => row[0])
    == list_revisits(survey).map(revisit => revisit.household)
  expect text.contains("at least {group.nameless_losses} record") == (group.nameless_losses > 0)
  if group.is_sound() {
    expect text.starts_with("a.dat: whole, {group.versions[0].examination.good_records} record")
    return
  }

  described = section(text, "a:")
  for at, version in group.versions {
    expect described[at][0] == version.name
    expect (described[at][2] == "whole,") == version.is_whole()
  }

  advice = match group.kept.map(kept => group.versions[kept]) {
    none => "No version can be recommended."
    some(kept) if kept.is_whole() => "Keep {kept.name}."
    some(kept) => "No version is known to be whole. "
      + "Keep the first {kept.examination.good_size} bytes of {kept.name}."
  }

  expect described[group.versions.size].join(" ") == advice
}

test "a restore's report says what became of each record, and is otherwise the survey's" (
  files: List<DrawnFile>,
) {
  layout = each(checked, plain)
  group = drawn_group(layout, files)
  survey = Survey { layout, roster: ["a", "z"], groups: [group] }
  restorations = restore_groups(survey)
  (shown, rest) = report.render_restored(survey, restorations, "out").cut_text("\n\n")
  (surveyed, survey_rest) = report.render(survey).cut_text("\n\n")
  :restored(file) = restorations[0] else {
    expect shown
      == "{surveyed}\n  Not restored: it has no whole version, and no record that can be read."
    expect rest == "{survey_rest else ""}Restored 0 groups to out.\n"
    return
  }

  expect rest == "{survey_rest else ""}Restored 1 group to out.\n"
  expect section(shown, "Added:") == rows(group, file.added)
  expect section(shown, "Held back:") == rows(group, file.held_back)
  expect section(shown, "Check these") == rows(group, group.suspects)

  records = (file.bytes.size - layout.header.size) / layout.record.size
  source = group.kept.map(kept => " from {group.versions[kept].name}") else ""
  expect shown.starts_with("{file.name}: restored{source}, {records} record")
}

test "OUT and what's held back have each newer record as often as any one file does" (
  files: List<DrawnFile>,
) {
  layout = each(checked, plain)
  group = drawn_group(layout, files)
  :restored(file) = restore_groups(survey_of(layout, group))[0] else return
  restored = file.bytes[layout.header.size..].chunks(layout.record.size).map(record => copy record)
  shown = restored + file.held_back.map(survivor => survivor.record.bytes)
  readable = group.versions.map(version => version.salvage.records.map(record => record.bytes))
  for at, records in readable {
    for record in records {
      copies = shown.count(other => other == record)
      if at <= (group.kept else at) { expect copies >= records.count(other => other == record) }
      expect readable.any(version => copies <= version.count(other => other == record))
    }
  }
}

test "with no count, a cut file gets back all that's left in its backup, wherever that's wiped" (
  are_wiped: List<Bool>,
  is_header_wiped: Bool,
  cut: u8,
) {
  layout = layout_of("{samples.plain_text}\nheader\nmagic marker PC")
  var backup = concat([if is_header_wiped { "\0\0" } else { "PC" }]), left = List<List<u8>>()
  for number, is_wiped in are_wiped.first_items(8) {
    record = samples.plain_record("{number}")
    backup.extend(if is_wiped { samples.zeros(8) } else { record })
    if not is_wiped { left.push(record) }
  }

  stop = Int(cut) % (left.size + 1)
  current = concat(["PC", left[..stop].flat_map(record => record)])
  group = group_of(layout, [("a.bak", backup), ("a.dat", current)])
  expect group.versions[0].is_whole() == (stop == left.size)
  expect restore_groups(survey_of(layout, group))[0] is :restored(file)
    and file.bytes[2..] == left.flat_map(record => record)
}

test "whatever the clock said, a whole file is kept, and finished twins hide and lose nothing" (
  current: Save,
  twins: List<(Save, i8)>,
) {
  layout = each(checked, checked_spare)
  var found: List<Version> = [samples.version(layout, "a.dat", 0, current.intended())]
  for number, (twin, time) in twins.first_items(3) {
    found.push(samples.version(layout, "{number}.tmp", time, twin.intended()))
  }

  group = Group.judge(layout, "a", found, [])
  text = report.render(survey_of(layout, group))
  expect text.contains(if twins.is_empty() { "a.dat: whole" } else { "Keep a.dat." })
  expect not text.contains("Collect again")

  // A twin with no records may be a save that never finished, unless the current file came later.
  expect text.contains("Lost with no trace")
    == twins.first_items(3).any(((twin, time)) => twin.records().is_empty() and time >= 0)

  written = current.records() + twins.first_items(3).flat_map(twin => twin.0.records())
  expect Set.of(group.survivors().map(survivor => survivor.record.bytes)) == Set.of(written)
}

// Some programs write a count of 0 at first, and put in the real one last.
test "whatever scars a file has, no record is gone without a word" (
  save: Save,
  hole: (u8, u8),
  is_counted: Bool,
  is_twin: Bool,
) {
  var bytes = save.on_disk(checked)
  if not is_counted and bytes.size >= 4 { bytes = zeroed(bytes, 2, 4) }
  bytes = Scar.hole(hole.0, hole.1).applied_to(bytes)
  layout = each(checked, checked_spare)
  group = group_of(layout, [(if is_twin { "a.tmp" } else { "a.dat" }, bytes)])
  is_open_ended = report.render(survey_of(layout, group)).contains("should have had past byte")
  found = group.versions[0].salvage
  is_all_told =
    found.records.size + found.remnants.size + group.nameless_losses >= save.records().size

  // Only a count can show that a finished file was cut between two records.
  looks_finished = group.versions[0].is_whole()
    or (not is_twin and not layout.allows_spare_zeros and bytes.size % 12 == 4)
  expect is_all_told or is_open_ended or looks_finished
  if bytes.starts_with(save.intended()[..4]) {
    expect is_all_told and is_open_ended == (is_twin and save.records().is_empty())
  }
}

test "a twin that stops before it has a record isn't kept, and a count of 0 hides no loss" (
  save: Save,
  stop: u8,
  is_counted: Bool,
  current: Save?,
) {
  if save.records().is_empty() { return }

  // The save stops before its first record is complete, and its count may not be in yet.
  started = if is_counted { save.intended() } else { zeroed(save.intended(), 2, 4) }
  var files = List<(Str, List<u8>)>()
  if current is some(saved) { files.push(("a.dat", saved.on_disk(checked))) }
  files.push(("a.tmp", copy started[..Int(stop) % 16]))
  layout = each(checked, checked_spare)
  text = report.render(survey_of(layout, group_of(layout, files)))
  expect not text.contains("Keep a.tmp") and not text.contains("bytes of a.tmp")
  if not is_counted {
    expect text.contains("anything that a.tmp should have had past byte")
  }
}

// Zeros can change either end of this record, and leave it valid.
const numbered: Layout = layout_of("""
  current *.dat
  header
    magic    marker PC
  record
    home     u16le household
    sockets  u8 1..40
    reading  u16be
  """)

test "a record that zeros changed is never passed off as it was written" (
  visits: List<(u16, u16)>,
  wiped: u8,
  overlap: (u8, u8),
) {
  records =
    visits.first_items(6).map(visit => { concat([visit.0.le_bytes(), [4], visit.1.be_bytes()]) })

  if records.is_empty() { return }

  // The zeros wipe out one record, so they can be seen, and reach into those on each side.
  written = concat(["PC", records.flat_map(record => record)])
  at = 2 + 5 * (Int(wiped) % records.size)
  start = max(at - Int(overlap.0) % 8, 0)
  end = min(at + 5 + Int(overlap.1) % 8, written.size)
  group = group_of(numbered, [("a.dat", zeroed(written, start, end))])
  for survivor in group.survivors() {
    offset = survivor.record.offset
    if not group.suspects.has(survivor) {
      expect survivor.record.bytes == written[offset..offset + 5]
    }
  }
}

// Nothing checks a record's last bytes, so one that's torn there looks valid after the next append.
const appended: Layout = layout_of("""
  current *.dat
  record
    home      text 4 household
    details   bytes 4
    check     crc32le
    reserved  bytes 4
  """)

test "every append that was finished is kept or listed" (appends: List<(Home, Sockets, Scar)>) {
  var file = List<u8>(), finished = List<List<u8>>()
  for (home, sockets, scar) in appends.first_items(8) {
    record = checked_record(home.name, sockets) + [1, 2, 3, 4]
    written = scar.applied_to(record)
    file.extend(written)
    if written == record { finished.push(record) }
  }

  survivors = group_of(appended, [("a.dat", file)]).survivors()
  expect Set.of(survivors.map(survivor => survivor.record.bytes)).has_all(Set.of(finished))
}

const noted: Layout = layout_of("current *.dat\nrecord\nhome text 4 household\n{noted_fields}")

// How much of a torn append was written: at least its household, and less than its checksum.
type Written = Size where 4 <= it <= 17

test "torn appends that shift the next record name the first household, and the rest are counted" (
  first: Written,
  more: List<Written>,
  is_at_start: Bool,
) {
  var torn = List<u8>()
  for number, written in [first] + more.first_items(4) {
    torn.extend(noted_records("HH-{number}")[..written])
  }

  // Such a stretch can't be told from records that were damaged where they lay.
  if torn.size % 20 == 0 { return }

  before = if is_at_start { [] } else { noted_records("HH-8") }
  group = group_of(noted, [("a.dat", concat([before, torn, noted_records("HH-9")]))])
  expect group.losses.map(loss => loss.household) == ["HH-0"]
  expect group.nameless_losses == torn.size / 20
}

test "whatever is left of the header, each append after it is listed, and names no one else" (
  header_scar: Scar,
  visits: List<(Home, Sockets)>,
) {
  // The header is shorter than a record, or as long as several.
  magic = "#".repeat(each(4, 40))
  layout = layout_of(
    samples.checked_text.replace("PC", "0x{codec.hex(magic)}").replace("records  u16le count", "")
  )
  var file = header_scar.applied_to(magic)
  records = visits.first_items(6).map(((home, sockets)) => checked_record(home.name, sockets))
  for record in records { file.extend(record) }
  group = group_of(layout, [("a.dat", file)])
  expect group.survivors().map(survivor => survivor.record.bytes) == records
  expect group.losses.is_empty() and group.nameless_losses == 0
}

test "a finished twin has lost nothing, even if more than it counts can be read from it" {
  roomy = layout_of("{samples.checked_text}\nreserved bytes 12\nspare zeros")
  twin = concat([header(1), checked_record("A"), checked_record("B"), samples.zeros(12)])
  group = group_of(roomy, [("a.dat", header(0)), ("a.tmp", twin)])
  expect group.extras.newer.size == 2
  expect not report.render(survey_of(roomy, group)).contains("Lost with no trace")
}

test "a group is sound only if its current file is the one to keep, and it has no twin" {
  whole = samples.checked_file("A")
  expect group_of(checked, [("a.bak", whole), ("a.dat", whole)]).is_sound()
  expect not group_of(checked, [("a.tmp", whole), ("a.dat", whole)]).is_sound()
  expect not group_of(checked, [("a.bak", whole)]).is_sound()
  expect not group_of(checked, [("a.bak", whole), ("a.dat", header(0))]).is_sound()
}

// Almost any bytes are a record of this one.
const loose: Layout = layout_of("""
  current *.dat
  temporary *.tmp
  header
    records u64be count
  record
    rest bytes 1
    home i8 -100.. household
  spare zeros
  """)

test "any bytes get a report" (current: List<u8>, twin: List<u8>, start: Save) {
  files = [("a.dat", start.on_disk(checked) + current), ("a.tmp", twin)]
  for layout in [checked, plain, loose] {
    expect report.render(survey_of(layout, group_of(layout, files))).contains("Surveyed 1 group")
  }
}
