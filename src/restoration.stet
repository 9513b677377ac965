// What a restore makes of each group, before any of it is written.
import ./extras { Survivor, is_from, kept_records }
import ./layout { Layout }
import ./merge { holds_back_fairly, merge }
import ./names { current_name }
import ./rebuild { BadHeader, is_whole_file_of, rebuild }
import ./search { is_in_file }
import ./staging { is_leftover }
import ./survey { Group, Survey }
import ./versions { counts_as_whole }

pub data RestoredFile {
  name: Text,
  bytes: List<u8>,
  records: Size,
  added: List<Survivor>,
  held_back: List<Survivor>,
}

pub type Refusal = not_judged | no_records | bad_header(BadHeader) | no_name | leftover
pub type Restoration = restored(RestoredFile) | refused(Refusal)

// Rules 10 and 11.
spec fn is_restored_from(group: Group, file: RestoredFile) -> Bool {
  records = kept_records(group.versions, group.kept) + file.added.map(survivor => survivor.record)
  is_whole_file_of(group.layout, file.bytes, records)
    and file.records == records.size
    and holds_back_fairly(group, records, file.added, file.held_back)
    and (every record in records {
      any version in group.versions { is_in_file(group.layout, version.file, record) }
    })
    and every survivor in group.extras.newer + group.extras.older {
      file.added.has(survivor) or file.held_back.has(survivor)
    }
}

spec fn is_right_for(group: Group, restoration: Restoration) -> Bool {
  match restoration {
    :restored(file) => group.obstacles.size == 0 and is_restored_from(group, file)
    :refused(:not_judged) => group.obstacles.size > 0
    :refused(:no_records) => every version in group.versions {
      not counts_as_whole(version) and version.salvage.records.size == 0
    }
    :refused(_) => true
  }
}

// Returns a restoration for each group, in the same order.
pub fn restore_groups(survey: Survey) -> List<Restoration> {
  proved require every group in survey.groups { identical(group.layout, survey.layout) }
  claim result.size == survey.groups.size
  claim every at, group in survey.groups { is_right_for(group, result[at]) }

  var restorations = survey.groups.map(group => restore_group(survey.layout, group))

  // A name that a pattern gave may be a subfolder's.
  folders = subfolders(restorations)
  for edit restoration in restorations {
    if restoration is :restored(file) and folders.has(file.name) {
      restoration = :refused(:no_name)
    }
  }

  restorations
}

fn restore_group(layout: Layout, group: Group) -> Restoration {
  proved require identical(group.layout, layout)
  claim is_right_for(group, result)

  if not group.obstacles.is_empty() { return :refused(:not_judged) }
  if group.kept is none and group.extras.newer.is_empty() { return :refused(:no_records) }
  current = group.versions.first_where(version => version.role == :current)
  name = current?.name else current_name(layout.patterns, group.name) else return :refused(:no_name)
  if is_leftover(name) { return :refused(:leftover) }

  merged = merge(group)
  prove every survivor in merged.added { is_from(group.versions, survivor) }
  prove every record in merged.records {
    any version in group.versions { version.salvage.records.has(record) }
  }

  prove every record in merged.records {
    any version in group.versions { is_in_file(layout, version.file, record) }
  }

  bytes = rebuild(layout, group, merged.records) catch problem {
    return :refused(:bad_header(problem))
  }

  :restored(RestoredFile {
    name,
    bytes,
    records: merged.records.size,
    added: merged.added,
    held_back: merged.held_back,
  })
}

fn subfolders(restorations: [Restoration]) -> Set<Text> {
  var folders = Set<Text>()
  for restoration in restorations {
    :restored(file) = restoration else continue
    for at, byte in file.name.bytes {
      if byte == '/' { folders.add(file.name[..at]) }
    }
  }

  folders
}
