// The proofs would allow answering `possible` for every faded value. These tests try each original
// that a value may stand for, to show that a verdict is as firm as it can be.
import ./value { Amounts }

fn by_trying_all(results: [Bool]) -> Verdict {
  if not results.has(false) { :definite } else if results.has(true) { :possible } else { :no }
}

test "a band is only in doubt if a bound cuts through it" {
  for low in 0..5 {
    for high in low..5 {
      for from in -1..6 {
        for to in from..6 {
          condition = Condition.amount_in(Bounds { from, to })
          expected = by_trying_all(List.filled_by(high - low + 1, i => from <= low + i <= to))
          expect judge_value(:amounts(Amounts { low, high }), condition) == expected
        }
      }
    }
  }
}

test "so is a range of dates" {
  days = Date { year: 2023, month: 12, day: 29 }.through(Date { year: 2024, month: 1, day: 2 })
  ranges =
    days.flat_map(first => days.filter(last => last >= first).map(last => Dates { first, last }))
  for stored in ranges {
    for wanted in ranges {
      results = stored.first.through(stored.last).map(day => wanted.first <= day <= wanted.last)
      expect judge_value(:dates(stored), :date_in(wanted)) == by_trying_all(results)
    }
  }
}

test "a prefix is only in doubt if the rest of the text decides" {
  texts: List<Text> = ["", "a", "b", "aa", "ab", "ba", "aab", "aba"]
  for start in texts {
    originals = texts.map(rest => start + rest)
    for wanted in texts {
      expect judge_value(:prefix(start), :text_is(wanted))
        == by_trying_all(originals.map(text => text == wanted))
      expect judge_value(:prefix(start), :text_starts(wanted))
        == by_trying_all(originals.map(text => text.starts_with(wanted)))
    }
  }
}

test "a blank matches nothing, and an erased value may have been blank" {
  anything = Condition.amount_in(Bounds { from: none, to: none })
  expect judge_value(:blank, anything) == :no
  expect judge_value(:erased, anything) == :possible
}

test "a record gets its weakest verdict" {
  values: List<Value> = [:text("a"), :erased, :blank]
  tests = List.filled_by(3, at => Test.field(at, :text_is("a")))
  expect judge(values, []) == :definite and judge(values, tests[..1]) == :definite
  expect judge(values, tests[..2]) == :possible
  expect judge(values, tests) == :no
}
