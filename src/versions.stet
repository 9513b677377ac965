// Puts a group's files in order of age, judges which are whole, and picks the one to keep.
import system { FileTime }
import ./examination { Examination, examine }
import ./layout { Layout }
import ./names { Role }
import ./salvage { Record, Salvage, salvage }

// Why a file that fits the layout still isn't taken as whole. Neither arises if the layout has a
// count, which shows where a file should end.
pub type Doubt = may_be_unfinished | stops_before(older_version: Text)

pub data Version {
  name: Text,
  role: Role,
  modified: FileTime,
  size: Size,
  examination: Examination,
  salvage: Salvage,
  doubt: Doubt? = none,
}

pub fn Version.of(
  layout: Layout,
  name: Str,
  role: Role,
  modified: FileTime,
  bytes: [u8],
) -> Version {
  Version {
    name,
    role,
    modified,
    size: bytes.size,
    examination: examine(layout, bytes),
    salvage: salvage(layout, bytes),
  }
}

pub fn Version.is_whole(self) -> Bool { @examination.damage is none and @doubt is none }

// Returns where the file's data stops, if that may be early, and nothing says how much more it
// should have held. Its length says that of a zeroed file, unless the layout has spare zeros.
pub fn Version.open_end(self, layout: Layout) -> Size? {
  if @doubt is not none { return @size }
  if layout.count is not none and @examination.good_size > 0 { return none }
  match @examination.damage {
    some(:cut_short) => @size
    some(:zero_tail) if layout.allows_spare_zeros => @examination.good_size
    else => none
  }
}

// Returns the records of the good portion.
pub fn Version.good_records(self) -> [Record] { @salvage.records[..@examination.good_records] }

// Returns the versions newest first, each with any doubt that the others cast on it.
pub fn compare(layout: Layout, take versions: List<Version>) -> List<Version> {
  sort_newest_first(edit versions)
  if layout.count is none {
    for at in 0..versions.size {
      doubt = doubt_about(versions[at], versions[at + 1..])
      versions[at].doubt = doubt
    }
  }

  versions
}

// A backup is never newer than the current file, whatever its time. Copying a folder changes the
// times, and a power cut can lose the current file's.
fn sort_newest_first(edit versions: List<Version>) {
  current_time = versions
    .filter_map(version => {
      if version.role == :current { some(version.modified) } else { none }
    })
    .max()
  versions.sort_by(version => {
    time = match current_time {
      some(limit) if version.role == :backup and limit < version.modified => limit
      else => version.modified
    }

    (time, Int(version.role), version.modified, version.name[..])
  })

  versions.reverse()
}

// Disks lose data in blocks, so records whose size divides a block's are cut exactly between two.
fn doubt_about(version: Version, older: [Version]) -> Doubt? {
  if version.examination.damage is not none { return none }
  if version.role == :temporary { return :may_be_unfinished }
  longer = try older.first_where(other => other.role != :temporary and carries_on(other, version))
  :stops_before(longer.name)
}

// Returns whether `longer` has the same households as `shorter`, in order, and then some more.
fn carries_on(longer: Version, shorter: Version) -> Bool {
  more = longer.good_records()
  fewer = shorter.good_records()
  if more.size <= fewer.size { return false }
  for at, record in fewer {
    if record.household != more[at].household { return false }
  }

  true
}

// Returns the position of the version to keep, among versions that are newest first. If none is
// whole, it's the one with the most good records, or none if there are no good records at all.
pub fn recommend(versions: [Version]) -> Size? {
  // A whole version is never passed over for a damaged one, or for an older one.
  claim every at, version in versions {
    if version.examination.damage is none and version.doubt is none {
      result is some(kept) and kept <= at and versions[kept].is_whole()
    }
  }

  // A damaged version is kept only if no other has more good records, and no newer one as many.
  claim if result is some(kept) and not versions[kept].is_whole() {
    every at, version in versions {
      version.examination.good_records < versions[kept].examination.good_records
        or (version.examination.good_records == versions[kept].examination.good_records
          and at >= kept)
    }
  }

  claim if result is none {
    every version in versions { version.examination.good_records == 0 }
  }

  if versions.find_where(version => version.is_whole()) is some(whole) { return whole }
  best = try versions.find_min_by(version => -version.examination.good_records)
  if versions[best].examination.good_records > 0 { best } else { none }
}
