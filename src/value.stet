// What is still known of one field, and how it loses detail.
//
// A Value holds only what remains. It has no original, hash or history beside it, so nothing can
// be worked out from it that it doesn't say.
import json { Json }
import time { Date }

// Amounts and bands stay within what any JSON reader holds exactly.
pub const max_amount = 1_000_000_000_000_000

pub type Amount = Int where -max_amount <= it <= max_amount

// Both ends are included, and they're equal while the value is exact.
pub data Amounts { low: Amount, high: Amount } where low <= high
pub data Dates { first: Date, last: Date } where first <= last

pub type Value =
  | blank  // It was left empty.
  | amounts(Amounts)
  | dates(Dates)
  | text(Text)
  | prefix(Text)
  | erased  // It may have been anything, even blank.

// The size of all their texts and prefixes together, in UTF-8.
pub fn total_text_size(values: [Value]) -> Int {
  values.sum(value => match value {
    :text(text) | :prefix(text) => text.size
    else => 0
  })
}

// A field as it was filed.
pub type Original = blank | number(Amount) | date(Date) | text(Text)

pub fn exact(original: Original) -> Value {
  claim every other: Original { may_be(result, other) == (other == original) }

  match original {
    :blank => :blank
    :number(amount) => :amounts(Amounts { low: amount, high: amount })
    :date(date) => :dates(Dates { first: date, last: date })
    :text(text) => :text(text)
  }
}

// What a Value means: whether a field that now holds it could have been filed as `original`.
pub spec fn may_be(value: Value, original: Original) -> Bool {
  match value {
    :blank => original is :blank
    :amounts(range) => original is :number(amount) and range.low <= amount <= range.high
    :dates(range) => original is :date(date) and range.first <= date <= range.last
    :text(text) => original is :text(filed) and filed == text
    :prefix(start) => original is :text(filed) and filed.starts_with(start)
    :erased => true
  }
}

// Whether a record that now has `values` could have been filed with `originals`.
pub spec fn may_all_be(values: [Value], originals: [Original]) -> Bool {
  values.size == originals.size and every at, stored in values { may_be(stored, originals[at]) }
}

pub type Width = Int where 2 <= it <= max_amount
pub type Length = Int where it >= 1

// How much of a value a step keeps. Bands begin at multiples of their width, and a prefix's length
// is in characters.
pub type Detail = band(Width) | month | year | prefix(Length) | nothing
pub Detail is Json

// Whether all that `coarser` keeps can be worked out from what `finer` keeps. Only then does it
// make no difference whether a sweep applied `finer` first.
pub fn can_follow(coarser: Detail, finer: Detail) -> Bool {
  match (finer, coarser) {
    (_, :nothing) | (:month, :month) | (:month, :year) | (:year, :year) => true
    (:band(narrow), :band(wide)) => wide % narrow == 0
    (:prefix(long), :prefix(short)) => short <= long
    else => false
  }
}

pub type Kind = number | date | text

pub table suits(detail: Detail, kind: Kind) -> Bool {
  :nothing        | _       => true
  :band(_)        | :number => true
  :month or :year | :date   => true
  :prefix(_)      | :text   => true
  _               | _       => false
}

pub table is_of(value: Value, kind: Kind) -> Bool {
  :blank or :erased      | _       => true
  :amounts(_)            | :number => true
  :dates(_)              | :date   => true
  :text(_) or :prefix(_) | :text   => true
  _                      | _       => false
}

// Removes all but `detail`.
pub fn coarsened(value: Value, kind: Kind, detail: Detail) -> Value {
  require is_of(value, kind), suits(detail, kind)
  claim is_of(result, kind)

  // What remains is still true of the original.
  claim every original: Original {
    if may_be(value, original) { may_be(result, original) }
  }

  match (value, detail) {
    (_, :nothing) | (:erased, _) => :erased
    (:blank, _) => :blank
    (:amounts(range), :band(width)) =>
      :amounts(Amounts { low: band_start(range.low, width), high: band_end(range.high, width) })
    (:dates(range), :month) =>
      :dates(Dates { first: Date { ..range.first, day: 1 }, last: range.last.with_day(31) })
    (:dates(range), :year) => :dates(Dates {
      first: Date { year: range.first.year, month: 1, day: 1 },
      last: Date { year: range.last.year, month: 12, day: 31 },
    })
    (:text(text), :prefix(length)) | (:prefix(text), :prefix(length)) => {
      // A text that's shorter than the prefix is plainly whole, so it stays as it is.
      if text.char_count() < length { copy value } else { :prefix(text.first_chars(length)) }
    }
    else => panic("the detail suits the value")
  }
}

// The outermost bands stop where amounts do.
fn band_start(amount: Amount, width: Width) -> Amount {
  max(amount.floor_div(width) * width, -max_amount)
}

fn band_end(amount: Amount, width: Width) -> Amount {
  min(amount.floor_div(width) * width + width - 1, max_amount)
}

// Skipping a step changes nothing.
pub proof fn steps_combine(value: Value, kind: Kind, finer: Detail, coarser: Detail) {
  require is_of(value, kind), suits(finer, kind), suits(coarser, kind), can_follow(coarser, finer)
  claim coarsened(coarsened(value, kind, finer), kind, coarser) == coarsened(value, kind, coarser)

  if value is :amounts(range) and finer is :band(narrow) and coarser is :band(wide) {
    bands_nest(range.low, narrow, wide)
    bands_nest(range.high, narrow, wide)
  }

  if value is :text(text) and finer is :prefix(long) and coarser is :prefix(short) {
    prefixes_nest(text, long, short)
  }

  if value is :prefix(text) and finer is :prefix(long) and coarser is :prefix(short) {
    prefixes_nest(text, long, short)
  }
}

// Nor does applying a step after a coarser one.
pub proof fn finer_step_is_done(value: Value, kind: Kind, finer: Detail, coarser: Detail) {
  require is_of(value, kind), suits(finer, kind), suits(coarser, kind), can_follow(coarser, finer)
  claim coarsened(coarsened(value, kind, coarser), kind, finer) == coarsened(value, kind, coarser)

  if value is :amounts(range) and finer is :band(narrow) and coarser is :band(wide) {
    bands_line_up(range.low, narrow, wide)
    bands_line_up(range.high, narrow, wide)
  }
}

proof fn bands_line_up(amount: Amount, narrow: Width, wide: Width) {
  require wide % narrow == 0
  claim band_start(band_start(amount, wide), narrow) == band_start(amount, wide)
  claim band_end(band_end(amount, wide), narrow) == band_end(amount, wide)
}

proof fn bands_nest(amount: Amount, narrow: Width, wide: Width) {
  require wide % narrow == 0
  claim band_start(band_start(amount, narrow), wide) == band_start(amount, wide)
  claim band_end(band_end(amount, narrow), wide) == band_end(amount, wide)
}

proof fn prefixes_nest(text: Str, long: Length, short: Length) {
  require short <= long
  claim text.first_chars(long).first_chars(short) == text.first_chars(short)

  // Both are cut from `text` after as many characters, so neither can be the longer.
  twice = text.first_chars(long).first_chars(short)
  once = text.first_chars(short)
  if twice.size < once.size { count_grows(text.bytes, twice.size, once.size) }
  if once.size < twice.size { count_grows(text.bytes, once.size, twice.size) }
}

proof fn count_grows(bytes: [u8], from: Int, to: Int) {
  require 0 <= from < to <= bytes.size, bytes.is_boundary(from)
  claim bytes[..from].char_count() < bytes[..to].char_count()
  decreases to

  if from + 1 < to { count_grows(bytes, from, to - 1) }
}

// Whether two originals differ only in detail that a step is meant to remove.
pub spec fn look_alike(a: Original, b: Original, detail: Detail) -> Bool {
  match detail {
    :band(width) => a is :number(x) and b is :number(y) and x.floor_div(width) == y.floor_div(width)
    :month => a is :date(x) and b is :date(y) and x.year == y.year and x.month == y.month
    :year => a is :date(x) and b is :date(y) and x.year == y.year
    :prefix(length) =>
      a is :text(x) and b is :text(y) and x.first_chars(length) == y.first_chars(length)
    :nothing => true
  }
}

// Removed detail leaves no trace: originals that differ only in it end up as the same value.
pub proof fn nothing_survives(a: Original, b: Original, kind: Kind, detail: Detail) {
  require is_of(exact(a), kind), is_of(exact(b), kind), suits(detail, kind)
  require look_alike(a, b, detail)
  claim coarsened(exact(a), kind, detail) == coarsened(exact(b), kind, detail)
}

// And a step removes no more than that: originals that differ in what it keeps stay apart.
pub proof fn the_rest_survives(a: Original, b: Original, kind: Kind, detail: Detail) {
  require is_of(exact(a), kind), is_of(exact(b), kind), suits(detail, kind)
  require a != b, not look_alike(a, b, detail)
  claim coarsened(exact(a), kind, detail) != coarsened(exact(b), kind, detail)
}
