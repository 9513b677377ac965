// Puts a group's files in order of age, judges which are whole, and picks the one to keep.
import system { FileTime }
import ./examination { Examination, examine }
import ./layout { Layout, start_of_record }
import ./names { Role }
import ./salvage { Record, Salvage, covers_file, good_portion_comes_first, is_in_file, salvage }

// Why a file that fits the layout still isn't taken as whole. Neither arises if the layout has a
// count, which shows where a file should end.
pub type Doubt = may_be_unfinished | stops_before(older_version: Text)

pub type Version {
  pub readonly name: Text,
  pub readonly role: Role,
  pub readonly modified: FileTime,
  pub readonly size: Size,
  pub readonly examination: Examination,
  pub readonly salvage: Salvage,
  pub readonly doubt: Doubt? = none,
  pub readonly layout: ProofOnly<Layout>,
  pub readonly file: ProofOnly<List<u8>>,  // the bytes that were read
}
  // So all that's proved of `examine` and `salvage` holds of every version.
  claim @size == @file.size and @size <= 1 << 48
  claim @examination == examine(@layout, @file) and @salvage == salvage(@layout, @file)

  // It has every record that can be read from the file, and no other.
  claim every record in @salvage.records { is_in_file(@layout, @file, record) }
  claim covers_file(@layout, @file, @salvage.records)

  // The first records that were salvaged are those of the good portion.
  claim @examination.good_records <= @salvage.records.size
  claim every index in 0..@examination.good_records {
    @salvage.records[index].offset == start_of_record(@layout, index)
  }

pub fn Version.of(
  layout: Layout,
  name: Str,
  role: Role,
  modified: FileTime,
  bytes: [u8],
) -> Version {
  claim result.name == name and result.role == role and result.modified == modified
  claim identical(result.layout, layout) and result.file == bytes and result.doubt is none

  examination = examine(layout, bytes)
  found = salvage(layout, bytes)
  proof good_portion_comes_first(layout, bytes, found.records, examination.good_records)
  Version {
    name,
    role,
    modified,
    size: bytes.size,
    examination,
    salvage: found,
    layout: proof_only(layout),
    file: proof_only(bytes),
  }
}

pub fn Version.is_whole(self) -> Bool { @examination.damage is none and @doubt is none }

// Returns where the file's data stops, if that may be early, and nothing says how much more it
// should have held. Its length says that of a zeroed file, unless the layout has spare zeros.
pub fn Version.open_end(self, layout: Layout) -> Size? {
  if @doubt is not none { return @size }
  if layout.count is not none and @examination.good_size > 0 { return none }
  match @examination.damage {
    some(:cut_short) => @size
    some(:zero_tail) if layout.allows_spare_zeros => @examination.good_size
    else => none
  }
}

// Returns the records of the good portion.
pub fn Version.good_records(self) -> [Record] {
  claim result.size == @examination.good_records
  claim every index, record in result {
    record == @salvage.records[index]
      and record.offset == start_of_record(@layout, index)
      and is_in_file(@layout, @file, record)
  }

  @salvage.records[..@examination.good_records]
}

// Returns the versions newest first, each with any doubt that the others cast on it.
pub fn compare(layout: Layout, take versions: List<Version>) -> List<Version> {
  sort_newest_first(edit versions)
  if layout.count is none {
    for at in 0..versions.size {
      doubt = doubt_about(versions[at], versions[at + 1..])
      versions[at].doubt = doubt
    }
  }

  versions
}

// A backup is never newer than the current file, whatever its time. Copying a folder changes the
// times, and a power cut can lose the current file's.
fn sort_newest_first(edit versions: List<Version>) {
  current_time = versions
    .filter_map(version => {
      if version.role == :current { some(version.modified) } else { none }
    })
    .max()
  versions.sort_by(version => {
    time = match current_time {
      some(limit) if version.role == :backup and limit < version.modified => limit
      else => version.modified
    }

    (time, Int(version.role), version.modified, version.name[..])
  })

  versions.reverse()
}

// Disks lose data in blocks, so records whose size divides a block's are cut exactly between two.
fn doubt_about(version: Version, older: [Version]) -> Doubt? {
  if version.examination.damage is not none { return none }
  if version.role == :temporary { return :may_be_unfinished }
  longer = try older.first_where(other => other.role != :temporary and carries_on(other, version))
  :stops_before(longer.name)
}

// Returns whether `longer` has the same households as `shorter`, in order, and then some more.
fn carries_on(longer: Version, shorter: Version) -> Bool {
  more = longer.good_records()
  fewer = shorter.good_records()
  if more.size <= fewer.size { return false }
  for at, record in fewer {
    if record.household != more[at].household { return false }
  }

  true
}

// Returns the position of the version to keep, among versions that are newest first. If none is
// whole, it's the one with the most good records, or none if there are no good records at all.
pub fn recommend(versions: [Version]) -> Size? {
  // A whole version is never passed over for a damaged one, or for an older one.
  claim every at, version in versions {
    if version.examination.damage is none and version.doubt is none {
      result is some(kept) and kept <= at and versions[kept].is_whole()
    }
  }

  // A damaged version is kept only if no other has more good records, and no newer one as many.
  claim if result is some(kept) and not versions[kept].is_whole() {
    every at, version in versions {
      version.examination.good_records < versions[kept].examination.good_records
        or (version.examination.good_records == versions[kept].examination.good_records
          and at >= kept)
    }
  }

  claim if result is none {
    every version in versions { version.examination.good_records == 0 }
  }

  if versions.find_where(version => version.is_whole()) is some(whole) { return whole }
  best = try versions.find_min_by(version => -version.examination.good_records)
  if versions[best].examination.good_records > 0 { best } else { none }
}
