// Computed fields, which add and subtract a record's numbers. One is never stored. It's worked out
// from what remains each time that it's read, so it can't keep what its inputs have lost.
import ./value { Original, Value, may_all_be }

// `at` is the position of a number field in its form.
pub data Term { at: Size, is_subtracted: Bool }

// It's `erased` if any of its inputs is.
pub type Total = between(low: Int, high: Int) | erased

// The total of a record as it was filed. A blank counts as 0.
pub spec fn true_total(originals: [Original], terms: [Term]) -> Int {
  terms.sum(term => true_share(originals, term))
}

spec fn true_share(originals: [Original], term: Term) -> Int {
  some(:number(amount)) = originals.get(term.at) else return 0
  if term.is_subtracted { -amount } else { amount }
}

pub fn total(values: [Value], terms: [Term]) -> Total {
  claim every originals: List<Original> {
    if may_all_be(values, originals) and result is :between(low, high) {
      low <= true_total(originals, terms) <= high
    }
  }

  var least = 0, most = 0
  for term in terms {
    match values[term.at] {
      :erased => return :erased
      :blank => {}
      :amounts(range) => {
        least += if term.is_subtracted { -range.high } else { range.low }
        most += if term.is_subtracted { -range.low } else { range.high }
      }
      :dates(_) | :text(_) | :prefix(_) => panic("only number fields are added up")
    }
  }

  :between(least, most)
}
