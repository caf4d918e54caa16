import ./samples { amounts, day }

fn due(step: Step, closed: Str) -> Date? { due_on(step, Map.of_pairs([("closed", day(closed))])) }

test "a step is timed by the calendar" {
  erase = Step { event: "closed", keep: :nothing }
  expect due(erase, "2027-03-01") == day("2027-03-01")
  expect due(Step { ..erase, years: 2, months: 1, days: 3 }, "2027-03-01") == day("2029-04-04")
  expect due(Step { ..erase, years: 1 }, "2024-02-29") == day("2025-02-28")
  expect due(Step { ..erase, days: 1 }, "9999-12-31") is none
  expect due(Step { ..erase, years: 1_000_000 }, "2027-03-01") is none
  expect due(Step { ..erase, event: "appealed" }, "2027-03-01") is none
}

test "years and months are added together, and then the days" {
  erase = Step { event: "closed", keep: :nothing }
  expect due(Step { ..erase, months: 1, days: 2 }, "2025-01-30") == day("2025-03-02")
  expect due(Step { ..erase, years: 1, days: 1 }, "2023-02-28") == day("2024-02-29")

  // A short month that's only passed on the way takes nothing off the day.
  expect due(Step { ..erase, months: 2 }, "2025-01-31") == day("2025-03-31")
  expect due(Step { ..erase, years: 1, months: 1 }, "2024-02-29") == day("2025-03-29")
  expect due(Step { ..erase, years: 1, months: 1 }, "2023-01-31") == day("2024-02-29")

  expect due(Step { ..erase, months: 14 }, "2098-12-31") == day("2100-02-28")
  expect due(Step { ..erase, months: 1, days: 1 }, "9999-11-30") == day("9999-12-31")
}

test "however the calendar falls, detail is kept for as long as was asked, and not much longer" {
  for closed in day("2023-01-01").through(day("2024-12-31")) {
    for (years, months, days) in [(0, 0, 30), (0, 1, 0), (0, 11, 2), (1, 0, 0), (4, 13, 400)] {
      step = Step { event: "closed", years, months, days, keep: :nothing }
      on = due(step, "{closed}") else panic("it's before the year 9999")
      kept = on.day_number() - closed.day_number()
      expect 365 * years + 28 * months + days <= kept <= 366 * years + 31 * months + days
    }
  }
}

fn income_on(today: Str, events: [(Text, Date)]) -> Value {
  steps: List<Step> = [
    Step { event: "closed", years: 1, keep: :band(1_000) },
    Step { event: "closed", years: 3, keep: :band(10_000) },
    Step { event: "filed", years: 10, keep: :nothing },
  ]

  form = Form { fields: [Field { name: "income", kind: :number, steps }] }
  faded([exact(:number(52_340))], form, Map.of_pairs(events), day(today))[0]
}

test "each step applies from its day on" {
  events: List<(Text, Date)> = [("filed", day("2020-01-01")), ("closed", day("2021-06-15"))]
  expect income_on("2022-06-14", events) == exact(:number(52_340))
  expect income_on("2022-06-15", events) == amounts(52_000, 52_999)
  expect income_on("2024-06-15", events) == amounts(50_000, 59_999)
  expect income_on("2030-01-01", events) == :erased
}

test "a step doesn't wait for an earlier one whose event never came" {
  events: List<(Text, Date)> = [("filed", day("2020-01-01"))]
  expect income_on("2029-12-31", events) == exact(:number(52_340))
  expect income_on("2030-01-01", events) == :erased
}
