// Estimates of a version's size, which the store doesn't tell. They differ because it packs a small
// row into about a tenth of the memory, and unpacks it for a change to read.
// - `unpacked_bytes` is a safe guess at what a write adds, until memory is next measured.
// - `bytes_in_a_batch` is a rougher one, for how many versions a sweep can unpack at once.
// - `to_fade` goes by packed sizes, since it's kept back for every version in the archive. Those
//   were measured, and test/full_archive_sweeps_drawn_shapes.py checks them.
import bytes
import time { Date }
import /src/form { Form }
import /src/record { Record }
import /src/value { Value, coarsened, total_text_size }

const max_packed_bytes = 1_024

// A row's packed size may be this far from the estimate, either way.
const margin = 16

// About what a row takes when it isn't packed.
pub fn unpacked_bytes<T: Owned>(row: T) -> Int {
  bytes.memory_size(row) else panic("a row is plain data")
}

// It counts only the values, since the rest is small and a batch's number of rows is limited too.
pub fn bytes_in_a_batch(version: Record) -> Int {
  32 * version.values.size + total_text_size(version.values)
}

// The most that `version` may come to need beyond what it has, whichever steps fall due. Less
// detail can need more, in three ways:
// - In a packed row, a band's ends may take more bytes than the number did.
// - A row that grows too large to pack takes about ten times as much.
// - A row that shrinks enough to be packed moves to new memory. Little of the old can be used again
//   until the sweep is nearly over.
pub fn to_fade(version: Record, form: Form) -> Int {
  details = packed_details_bytes(version)

  // Its packed size now, at its smallest, and at the largest that could be packed.
  var now = details, least = details, most = details, growth = 0
  for at, value in version.values {
    field = form.fields[at]
    size = packed_value_bytes(value)
    var smallest = size, largest = if size <= max_packed_bytes { size } else { 0 }
    for step in field.steps {
      if value is :blank | :erased { break }  // No step changes their size.
      later = packed_value_bytes(coarsened(value, field.kind, step.keep))
      smallest = min(smallest, later)
      if later <= max_packed_bytes { largest = max(largest, later) }
    }

    now += size
    least += smallest
    most += largest
    growth += max(largest - size, 0)
  }

  if not may_be_packed(least) { return 0 }

  needed = if growth > 0 and may_be_packed(now) and may_be_unpacked(now + growth) {
    unpacked_bytes(version) + max_packed_bytes
  } else if least < now and may_be_unpacked(now) {
    min(most, max_packed_bytes)
  } else if growth > 0 {
    growth + gap_bytes(now)
  } else {
    0
  }

  needed + needed / 4  // Blocks of memory are rounded up.
}

// A packed row that grows moves to a larger block, and leaves a gap that's too small for the next.
// A page is only freed once it's all gaps, which takes longer the smaller its rows are.
fn gap_bytes(size: Int) -> Int { max(min(size, 256), size * 3 / 5) }

fn may_be_packed(size: Int) -> Bool { size - margin <= max_packed_bytes }

fn may_be_unpacked(size: Int) -> Bool { size + margin > max_packed_bytes }

// The packed size of all but its values.
fn packed_details_bytes(version: Record) -> Int {
  subject = if version.subject is some(name) { packed_text_bytes(name) } else { 0 }
  made_by = if version.made_by is some(made) { packed_text_bytes(made.by) + 9 } else { 0 }
  packed_text_bytes(version.form)
    + packed_text_bytes(version.case)
    + subject
    + packed_date_bytes(version.filed_on)
    + made_by
    + 5
}

fn packed_value_bytes(value: Value) -> Int {
  1 + match value {
    :blank | :erased => 0
    :amounts(range) => packed_number_bytes(range.low) + packed_number_bytes(range.high)
    :dates(range) => packed_date_bytes(range.first) + packed_date_bytes(range.last)
    :text(text) | :prefix(text) => packed_text_bytes(text)
  }
}

fn packed_text_bytes(text: Str) -> Int {
  text.size + if text.size < 128 { 1 } else { 2 }
}

fn packed_date_bytes(date: Date) -> Int { packed_number_bytes(date.year) + 2 }

// Each byte has seven bits, and the sign takes one.
fn packed_number_bytes(number: Int) -> Int {
  var size = 1, rest = (if number < 0 { ~number } else { number }) >> 6
  while rest > 0 {
    size += 1
    rest >>= 7
  }

  size
}
