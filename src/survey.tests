// These tests save known records, scar the files, and compare the survey with what was really done.
import ./report
import ./revisits { list_revisits }
import ./samples { checked, checked_record, group_of, header, layout_of, plain, zeroed }

type Home = a | b | c | d
type Sockets = u8 where 1 <= it <= 2
type Scar = unharmed | cut(u8) | zeros_from(u8)
data Save { visits: List<(Home, Sockets)>, scar: Scar }

fn Save.records(self) -> List<List<u8>> {
  @visits.first_items(6).map(((home, sockets)) => checked_record(home.name, sockets))
}

fn Save.intended(self) -> List<u8> {
  header(@records().size) + @records().flat_map(record => record)
}

fn Save.on_disk(self) -> List<u8> {
  bytes = @intended()
  match @scar {
    :unharmed => bytes
    :cut(at) => copy bytes[..Int(at) % bytes.size]
    :zeros_from(at) => zeroed(bytes, 4 + Int(at) % (bytes.size - 3))
  }
}

fn Save.is_whole(self) -> Bool { @on_disk() == @intended() }

// Returns how many bytes reached the disk before the first that didn't.
fn Save.written(self) -> Int { @on_disk().common_prefix(@intended()).size }

fn Save.intact_records(self) -> List<List<u8>> { copy @records()[..max(@written() - 4, 0) / 12] }

fn survey_of(layout: Layout, take group: Group) -> Survey {
  Survey { layout, roster: [], groups: [group] }
}

test "the survey agrees with what happened to the files" (backup: Save, current: Save, twin: Save) {
  files = [("a.bak", backup.on_disk()), ("a.dat", current.on_disk()), ("a.tmp", twin.on_disk())]
  group = group_of(checked, files)
  saves = [twin, current, backup]
  for position, save in saves {
    expect group.versions[position].is_whole() == save.is_whole()
    expect group.versions[position].good_records().map(record => record.bytes)
      == save.intact_records()
  }

  if saves.find_where(save => save.is_whole()) is some(whole) {
    expect group.kept == whole
    newer = Set.of(saves[..whole].flat_map(save => save.intact_records()))
    expect Set.of(group.extras.newer.map(survivor => survivor.record.bytes))
      == newer.difference(Set.of(saves[whole].records()))
  }

  intact = saves.flat_map(save => save.intact_records())
  readable = Set.of(intact.map(record => record[0]))
  expect Set.of(group.survivors().map(survivor => survivor.record.bytes[0])) == readable

  // Only a household whose record was torn is revisited, and it is if it has no other record.
  revisited = list_revisits(survey_of(checked, group)).map(revisit => revisit.household[0])
  var torn = Set<u8>()
  for save in saves {
    next = save.intact_records().size
    if save.written() >= 4 + 12 * next + 4 { torn.add(save.records()[next][0]) }
  }

  expect torn.has_all(Set.of(revisited))
  expect Set.of(revisited).has_all(torn.difference(readable))
}

test "a group is sound only if its current file is the one to keep, and it has no twin" {
  whole = samples.checked_file("A")
  expect group_of(checked, [("a.bak", whole), ("a.dat", whole)]).is_sound()
  expect not group_of(checked, [("a.tmp", whole), ("a.dat", whole)]).is_sound()
  expect not group_of(checked, [("a.bak", whole)]).is_sound()
  expect not group_of(checked, [("a.bak", whole), ("a.dat", header(0))]).is_sound()
}

// Almost any bytes are a record of this one.
const loose: Layout = layout_of("""
  current *.dat
  temporary *.tmp
  header
    records u64be count
  record
    rest bytes 1
    home i8 -100.. household
  spare zeros
  """)

test "any bytes get a report" (current: List<u8>, twin: List<u8>, start: Save) {
  files = [("a.dat", start.on_disk() + current), ("a.tmp", twin)]
  for layout in [checked, plain, loose] {
    expect report.render(survey_of(layout, group_of(layout, files))).contains("Surveyed 1 group")
  }
}
