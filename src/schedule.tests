import ./value { Amounts, exact }

fn day(text: Str) -> Date { Date.parse(text) else panic("that's a date") }

fn due(step: Step, closed: Str) -> Date? { due_on(step, Map.of_pairs([("closed", day(closed))])) }

test "a step is timed by the calendar" {
  erase = Step { event: "closed", keep: :nothing }
  expect due(erase, "2027-03-01") == day("2027-03-01")
  expect due(Step { ..erase, years: 2, months: 1, days: 3 }, "2027-03-01") == day("2029-04-04")
  expect due(Step { ..erase, years: 1 }, "2024-02-29") == day("2025-02-28")
  expect due(Step { ..erase, days: 1 }, "9999-12-31") is none
  expect due(Step { ..erase, years: 1_000_000 }, "2027-03-01") is none
  expect due(Step { ..erase, event: "appealed" }, "2027-03-01") is none
}

fn income_on(today: Str, events: [(Text, Date)]) -> Value {
  steps: List<Step> = [
    Step { event: "closed", years: 1, keep: :band(1_000) },
    Step { event: "closed", years: 3, keep: :band(10_000) },
    Step { event: "filed", years: 10, keep: :nothing },
  ]

  form = Form { fields: [Field { name: "income", kind: :number, steps }] }
  faded([exact(:number(52_340))], form, Map.of_pairs(events), day(today))[0]
}

test "each step applies from its day on" {
  events: List<(Text, Date)> = [("filed", day("2020-01-01")), ("closed", day("2021-06-15"))]
  expect income_on("2022-06-14", events) == exact(:number(52_340))
  expect income_on("2022-06-15", events) == :amounts(Amounts { low: 52_000, high: 52_999 })
  expect income_on("2024-06-15", events) == :amounts(Amounts { low: 50_000, high: 59_999 })
  expect income_on("2030-01-01", events) == :erased
}

test "a step doesn't wait for an earlier one whose event never came" {
  events: List<(Text, Date)> = [("filed", day("2020-01-01"))]
  expect income_on("2029-12-31", events) == exact(:number(52_340))
  expect income_on("2030-01-01", events) == :erased
}
