// Puts a group's files in order of age, judges which are whole, and picks the one to keep.
import system { FileTime }
import ./examination { Examination, examine }
import ./fields { only_zeros }
import ./layout { Layout, is_valid_at, start_of_record }
import ./names { Role }
import ./records { Record, are_numbered }
import ./salvage { Salvage, salvage, zeros_leave_no_remnants }
import ./search { covers_file, good_portion_comes_first, is_in_file }

// Why a file that fits the layout still isn't taken as whole. If the layout has a count, which
// shows where a file should end, only a twin can be in doubt.
pub type Doubt = may_be_unfinished | stops_before(older_version: Text)

pub type Version {
  pub readonly name: Text,
  pub readonly role: Role,
  pub readonly modified: FileTime,
  pub readonly size: Size,
  pub readonly header: List<u8>?,  // none unless it has a valid one
  pub readonly examination: Examination,
  pub readonly salvage: Salvage,
  pub readonly doubt: Doubt? = none,
  pub readonly layout: ProofOnly<Layout>,
  pub readonly file: ProofOnly<List<u8>>,  // the bytes that were read
}
  // So all that's proved of `examine` and `salvage` holds of every version.
  claim @size == @file.size and @size <= 1 << 48
  claim @examination == examine(@layout, @file) and @salvage == salvage(@layout, @file)

  // It has every record that can be read from the file, and no other.
  claim every record in @salvage.records { is_in_file(@layout, @file, record) }
  claim covers_file(@layout, @file, @salvage.records) and are_numbered(@salvage.records)

  // The first records that were salvaged are those of the good portion.
  claim @examination.good_records <= @salvage.records.size
  claim every index in 0..@examination.good_records {
    @salvage.records[index].offset == start_of_record(@layout, index)
  }

  // An undamaged file with no header and no records is spare zeros, and at least one.
  claim if @examination.damage is none and @layout.header.size + @examination.good_records == 0 {
    @size > 0
      and @layout.allows_spare_zeros
      and only_zeros(@file)
      and (@layout.count is not none or not is_valid_at(@layout.record, @file, 0))
  }

  // No household is blamed on a file that has no damage.
  claim if @examination.damage is none { @salvage.remnants.is_empty() }

pub fn Version.of(
  layout: Layout,
  name: Str,
  role: Role,
  modified: FileTime,
  bytes: [u8],
) -> Version {
  claim result.name == name and result.role == role and result.modified == modified
  claim identical(result.layout, layout) and result.file == bytes and result.doubt is none

  examination = examine(layout, bytes)
  found = salvage(layout, bytes)
  proof good_portion_comes_first(layout, bytes, found.records, examination.good_records)
  prove if examination.damage is none { found.remnants.is_empty() } by {
    zeros_leave_no_remnants(layout, bytes, found, examination.good_records)
  }

  Version {
    name,
    role,
    modified,
    size: bytes.size,
    header: if examination.good_size > 0 { copy bytes[..layout.header.size] } else { none },
    examination,
    salvage: found,
    layout: proof_only(layout),
    file: proof_only(bytes),
  }
}

// Claims use this, so that a slip in `is_whole` can't change what they say.
pub spec fn counts_as_whole(version: Version) -> Bool {
  version.examination.damage is none and version.doubt is none
}

pub fn Version.is_whole(self) -> Bool { @examination.damage is none and @doubt is none }

// Returns whether an undamaged version's count shows that its save got to the end. A count of 0
// doesn't, as a program may write that first, and put in the real one last.
fn has_counted_records(layout: Layout, version: Version) -> Bool {
  layout.count is not none and version.examination.good_records > 0
}

// Returns where the file's data stops, if that may be early, and nothing says how much more it
// should have held. Its examination only knows the first damage, so this looks at the end itself.
pub fn Version.open_end(self, layout: Layout) -> Size? {
  // A file that has all the records that it counts has lost nothing, even if it's in doubt.
  claim if @examination.damage is none
      and layout.count is not none
      and @examination.good_records > 0 {
    result is none
  }

  // But one that's in doubt and has no records may have been meant to hold any number.
  claim if @doubt is not none and @examination.good_records == 0 { result == @size }

  if @is_whole() { return none }
  if @doubt is not none {
    return if has_counted_records(layout, self) { none } else { @size }
  }

  if @salvage.is_counted { return none }
  if @examination.damage is some(:cut_short) { return @size }

  // Zeros that replaced records can't be told from spare ones, so the length says nothing.
  records_end = @salvage.records.last().map(last => last.offset + layout.record.size)
  if layout.allows_spare_zeros { return records_end else @examination.good_size }

  is_cut = (@size - (records_end else layout.header.size)) % layout.record.size != 0
  if is_cut or @role == :temporary { @size } else { none }
}

// Returns the records of the good portion.
pub fn Version.good_records(self) -> [Record] {
  claim result.size == @examination.good_records
  claim every index, record in result {
    record == @salvage.records[index]
      and record.offset == start_of_record(@layout, index)
      and is_in_file(@layout, @file, record)
  }

  @salvage.records[..@examination.good_records]
}

// A version as it was read, which is all of it but the doubt.
pub spec fn as_read(version: Version) -> (Text, Role, FileTime, Layout, [u8]) {
  (version.name, version.role, version.modified, version.layout, version.file)
}

// Whether `newer` may come before `older`. Only a backup is ever put after an earlier file.
spec fn is_in_order(versions: [Version], newer: Version, older: Version) -> Bool {
  if newer.modified == older.modified {
    return newer.role == older.role or newer.role == :temporary or older.role == :backup
  }

  older.modified < newer.modified
    or (older.role == :backup
      and newer.role != :backup
      and (any other in versions { other.role == :current })
      and every other in versions { other.role != :current or other.modified <= newer.modified })
}

pub spec fn are_newest_first(versions: [Version]) -> Bool {
  (every older in 0..versions.size {
    every newer in 0..older { is_in_order(versions, versions[newer], versions[older]) }
  })
    and every at, version in versions {
      if version.role == :backup and any other in versions { other.role == :current } {
        any newer in 0..at { versions[newer].role == :current }
      }
    }
}

// Whether the older version's readable records have this one's households in order, and then more.
spec fn stops_before(version: Version, older: Version) -> Bool {
  older.role != :temporary
    and version.examination.good_records < older.salvage.records.size
    and every index in 0..version.examination.good_records {
      version.salvage.records[index].household == older.salvage.records[index].household
    }
}

// With a count, such a file is whole. With none, every twin is in doubt anyway.
spec fn has_undamaged_current(versions: [Version]) -> Bool {
  any version in versions {
    version.role == :current and version.examination.damage is none
  }
}

// Whether the version is in doubt just as "Which versions are whole" in README.md says.
spec fn is_fairly_doubted(layout: Layout, versions: [Version], at: Int) -> Bool {
  0 <= at < versions.size
    and (versions[at].doubt is not none)
      == (versions[at].examination.damage is none
        and if versions[at].role == :temporary {
          layout.count is none
            or versions[at].examination.good_records == 0
            or has_undamaged_current(versions)
        } else {
          layout.count is none
            and any older in at + 1..versions.size { stops_before(versions[at], versions[older]) }
        })
}

pub spec fn are_fairly_doubted(layout: Layout, versions: [Version]) -> Bool {
  every at in 0..versions.size { is_fairly_doubted(layout, versions, at) }
}

// Returns the versions newest first, each with any doubt that the others cast on it.
pub fn compare(layout: Layout, take versions: List<Version>) -> List<Version> {
  claim is_permutation(result.map(as_read), (old versions).map(as_read))
  claim if every version in old versions { identical(version.layout, layout) } {
    every version in result { identical(version.layout, layout) }
  }

  claim are_newest_first(result)
  claim are_fairly_doubted(layout, result)

  sort_newest_first(edit versions)

  // A power cut can set the clock back, so the times can't show that a twin is the later work.
  is_current_intact =
    versions.any(version => version.role == :current and version.examination.damage is none)
  for at in 0..versions.size {
    doubt = doubt_about(layout, versions[at], versions[at + 1..], is_current_intact)
    versions[at].doubt = doubt
  }

  versions
}

// A backup is never newer than the current file, whatever its time. Copying a folder changes the
// times, and a power cut can lose the current file's.
fn sort_newest_first(edit versions: List<Version>) {
  claim is_permutation(versions, old versions)
  claim are_newest_first(versions)

  current_time = versions
    .filter_map(version => {
      if version.role == :current { some(version.modified) } else { none }
    })
    .max()
  versions.sort_by(version => {
    time = match current_time {
      some(limit) if version.role == :backup and limit < version.modified => limit
      else => version.modified
    }

    (time, Int(version.role), version.modified, version.name[..])
  })

  versions.reverse()
}

// `is_current_intact` is true if the group has an undamaged current file.
fn doubt_about(
  layout: Layout,
  version: Version,
  older: [Version],
  is_current_intact: Bool,
) -> Doubt? {
  claim (result is not none)
    == (version.examination.damage is none
      and if version.role == :temporary {
        layout.count is none or version.examination.good_records == 0 or is_current_intact
      } else {
        layout.count is none and any other in older { stops_before(version, other) }
      })

  if version.examination.damage is not none { return none }
  if version.role == :temporary {
    if has_counted_records(layout, version) and not is_current_intact { return none }
    return :may_be_unfinished
  }

  // Disks lose data in blocks, so records whose size divides a block's are cut exactly between two.
  if layout.count is not none { return none }
  longer = try older.first_where(other => other.role != :temporary and carries_on(other, version))
  :stops_before(longer.name)
}

// Returns whether `longer` has the same households as `shorter`, in order, and then some more. Its
// records past any damage count too, since they show just as well that the crew had got further.
fn carries_on(longer: Version, shorter: Version) -> Bool {
  claim if longer.role != :temporary { result == stops_before(shorter, longer) }

  more = longer.salvage.records
  fewer = shorter.good_records()
  if more.size <= fewer.size { return false }
  for at, record in fewer {
    if record.household != more[at].household { return false }
  }

  true
}

// A whole version is never passed over for a damaged one, or for an older one.
pub spec fn prefers_newest_whole(versions: [Version], choice: Size?) -> Bool {
  every at, version in versions {
    if counts_as_whole(version) {
      choice is some(kept) and kept <= at and counts_as_whole(versions[kept])
    }
  }
}

// A damaged version is kept only if no other has more good records, and no newer one as many. One
// is kept if any has a good record.
pub spec fn prefers_most_good_records(versions: [Version], choice: Size?) -> Bool {
  kept = choice else return every version in versions { version.examination.good_records == 0 }
  if kept >= versions.size { return false }
  most = versions[kept].examination.good_records
  counts_as_whole(versions[kept])
    or (most > 0 and every at, version in versions {
      version.examination.good_records < most
        or (version.examination.good_records == most and at >= kept)
    })
}

// Returns the position of the version to keep, among versions that are newest first. If none is
// whole, it's the one with the most good records, or none if there are no good records at all.
pub fn recommend(versions: [Version]) -> Size? {
  claim prefers_newest_whole(versions, result)
  claim prefers_most_good_records(versions, result)

  if versions.find_where(version => version.is_whole()) is some(whole) { return whole }
  best = try versions.find_min_by(version => -version.examination.good_records)
  if versions[best].examination.good_records > 0 { best } else { none }
}
