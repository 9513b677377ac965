// Saves and scars for tests to draw at random.
import system { FileTime }
import ./layout { Layout }
import ./names { Role }
import ./samples { checked_record, header, zeroed, zeros }
import ./survey { Group }
import ./versions { Version }

// A few households and values, so that drawn files often share records.
pub type Home = a | b | c | d
pub type Sockets = u8 where 1 <= it <= 2

pub type Scar = unharmed | cut(at: u8) | zeros_from(at: u8) | hole(at: u8, size: u8)

// The records that a crew meant to save, and what became of the file.
pub data Save { visits: List<(Home, Sockets)>, scar: Scar }

// These have nothing after their damage, for the tests that work out what's left from where it
// starts.
pub type TailScar = Scar where it is not :hole(_, _)
pub type TailSave = Save where it.scar is not :hole(_, _)

pub data DrawnFile { role: Role, save: Save }

pub fn Scar.applied_to(self, bytes: [u8]) -> List<u8> {
  places = bytes.size + 1
  match self {
    :unharmed => copy bytes
    :cut(at) => copy bytes[..Int(at) % places]
    :zeros_from(at) => zeroed(bytes, Int(at) % places)
    :hole(at, size) => {
      start = Int(at) % places
      zeroed(bytes, start, min(start + Int(size) % 30, bytes.size))
    }
  }
}

// Returns the records as `checked` has them.
pub fn Save.records(self) -> List<List<u8>> {
  @visits.first_items(6).map(((home, sockets)) => checked_record(home.name, sockets))
}

// Returns the file as `checked` has it, with no scar.
pub fn Save.intended(self) -> List<u8> {
  header(@records().size) + @records().flat_map(record => record)
}

// The layout's records are those of `checked` if it has a header, and otherwise those of `plain`.
pub fn Save.on_disk(self, layout: Layout) -> List<u8> {
  saved = if layout.header.size > 0 {
    @intended()
  } else {
    @records().flat_map(record => copy record[..layout.record.size])
  }

  @scar.applied_to(saved + zeros(if layout.allows_spare_zeros { 30 } else { 0 }))
}

// The files are given oldest first.
pub fn drawn_group(layout: Layout, files: [DrawnFile]) -> Group {
  var found = List<Version>()
  for age, file in files.first_items(4) {
    time = FileTime.from_seconds(age)
    found.push(Version.of(layout, "{file.role}-{age}", file.role, time, file.save.on_disk(layout)))
  }

  Group.judge(layout, "a", found, [])
}
