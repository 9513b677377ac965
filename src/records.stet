// What a record is, and how the copies of one are numbered and counted.

// A complete record that fits the layout.
pub data Record {
  offset: Size,
  household: Text,
  bytes: List<u8>,
  earlier_copies: Size,  // how many records before it in its file have the same bytes
  may_be_torn: Bool,     // part of it may really be the zeros beside it, or the next append's start
}

// What two records share if they're of one visit. Within a file each copy is a visit of its own,
// and between files the first copy matches the first, and the second the second.
pub data Visit { bytes: List<u8>, earlier_copies: Size }

pub fn Record.visit(self) -> Visit { Visit { bytes: @bytes, earlier_copies: @earlier_copies } }

pub spec fn is_among(records: [Record], visit: Visit) -> Bool {
  any record in records { record.visit() == visit }
}

pub spec fn copies_in(records: [Record], bytes: [u8]) -> Int {
  records.count(record => record.bytes == bytes)
}

// Whether each record's `earlier_copies` is right for this list.
pub spec fn are_numbered(records: [Record]) -> Bool {
  every at, record in records {
    record.earlier_copies == copies_in(records[..at], record.bytes)
  }
}

// Such a list has a visit just if it has enough copies.
pub proof fn visits_follow_copies(records: [Record]) {
  require are_numbered(records)
  claim every visit: Visit {
    is_among(records, visit) == (visit.earlier_copies < copies_in(records, visit.bytes))
  }

  if records.size > 0 { visits_follow_copies(records[..records.size - 1]) }
}

// How many records there are with each run of bytes.
pub type Copies = Map<List<u8>, Int>

pub spec fn are_copies_of(copies: Copies, records: [Record]) -> Bool {
  every bytes: List<u8> { (copies.get(bytes) else 0) == copies_in(records, bytes) }
}

pub fn count_copies(records: [Record]) -> Copies {
  claim are_copies_of(result, records)

  var copies = Copies()
  for record in records { copies.increment(record.bytes) }

  copies
}
