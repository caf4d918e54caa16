// Whether a record meets a search's conditions, going only by what remains of it.
import time { Date }
import ./total { Term, true_total }
import ./value { Amount, Dates, Original, Value, exact, may_all_be, may_be }

// Both ends are included, and one that's none is open.
pub data Bounds { from: Amount?, to: Amount? }

pub type Condition = amount_in(Bounds) | date_in(Dates) | text_is(Text) | text_starts(Text)

// A match is `possible` if it hangs on detail that's gone.
pub type Verdict = no | possible | definite

// What a condition means, of a field as it was filed. A blank meets none.
spec fn meets(original: Original, condition: Condition) -> Bool {
  match condition {
    :amount_in(bounds) => original is :number(amount) and is_within(amount, bounds)
    :date_in(range) => original is :date(date) and range.first <= date <= range.last
    :text_is(wanted) => original is :text(text) and text == wanted
    :text_starts(wanted) => original is :text(text) and text.starts_with(wanted)
  }
}

spec fn is_within(amount: Int, bounds: Bounds) -> Bool {
  (if bounds.from is some(from) { from <= amount }) and (if bounds.to is some(to) { amount <= to })
}

// Whether a verdict is safe to give, when the truth is `matches`.
spec fn is_honest(verdict: Verdict, matches: Bool) -> Bool {
  match verdict {
    :no => not matches
    :possible => true
    :definite => matches
  }
}

fn verdict_for(is_certain: Bool, is_possible: Bool) -> Verdict {
  if is_certain { :definite } else if is_possible { :possible } else { :no }
}

fn judge_range(low: Int, high: Int, bounds: Bounds) -> Verdict {
  (from, to): (Int, Int) = (bounds.from else Int.min_value(), bounds.to else Int.max_value())
  verdict_for(from <= low and high <= to, from <= high and low <= to)
}

fn judge_value(stored: Value, condition: Condition) -> Verdict {
  claim every original: Original {
    if may_be(stored, original) { is_honest(result, meets(original, condition)) }
  }

  match (stored, condition) {
    (:erased, _) => :possible
    (:amounts(range), :amount_in(bounds)) => judge_range(range.low, range.high, bounds)
    (:dates(range), :date_in(wanted)) => verdict_for(
      wanted.first <= range.first and range.last <= wanted.last,
      wanted.first <= range.last and range.first <= wanted.last,
    )
    (:text(text), :text_is(wanted)) => verdict_for(text == wanted, false)
    (:text(text), :text_starts(wanted)) => verdict_for(text.starts_with(wanted), false)
    (:prefix(start), :text_is(wanted)) => verdict_for(false, wanted.starts_with(start))
    (:prefix(start), :text_starts(wanted)) =>
      verdict_for(start.starts_with(wanted), wanted.starts_with(start))
    else => :no  // It's blank, or of another kind.
  }
}

// A value that has lost nothing is never in doubt.
pub proof fn exact_values_are_decided(original: Original, condition: Condition) {
  claim judge_value(exact(original), condition) is not :possible
}

// A condition on the field at this position in its form, or on a computed field.
pub type Test = field(Size, Condition) | computed(List<Term>, Bounds)

spec fn passes(originals: [Original], test: Test) -> Bool {
  match test {
    :field(at, condition) => at < originals.size and meets(originals[at], condition)
    :computed(terms, bounds) => is_within(true_total(originals, terms), bounds)
  }
}

fn judge_test(values: [Value], test: Test) -> Verdict {
  claim if test is :field(at, condition) { result == judge_value(values[at], condition) }
  claim every originals: List<Original> {
    if may_all_be(values, originals) { is_honest(result, passes(originals, test)) }
  }

  match test {
    :field(at, condition) => judge_value(values[at], condition)
    :computed(terms, bounds) => match total.total(values, terms) {
      :between(low, high) => judge_range(low, high, bounds)
      :erased => :possible
    }
  }
}

// A record has to pass all of the tests.
pub fn judge(values: [Value], tests: [Test]) -> Verdict {
  claim (result is :definite) == tests.all(test => judge_test(values, test) is :definite)
  claim (result is :no) == tests.any(test => judge_test(values, test) is :no)

  // Whatever it was filed with, a definite match really matches, and a real one isn't left out.
  claim every originals: List<Original> {
    if may_all_be(values, originals) {
      is_honest(result, tests.all(test => passes(originals, test)))
    }
  }

  var so_far = Verdict.definite
  for test in tests {
    match judge_test(values, test) {
      :no => return :no
      :possible => so_far = :possible
      :definite => {}
    }
  }

  so_far
}
