import /src/form { Field, Step }
import /src/value { Detail, Kind, Original, exact }

// For a record of `count` fields that are alike.
fn needed(count: Size, kind: Kind, filed: Original, keeps: List<Detail>) -> Int {
  field = Field { name: "a", kind, steps: keeps.map(keep => Step { event: "closed", keep }) }
  version = Record {
    form: "f",
    case: "c1",
    subject: none,
    filed_on: Date { year: 2020, month: 1, day: 1 },
    values: List.filled(count, exact(filed)),
  }

  to_fade(version, Form { fields: List.filled(count, field) })
}

test "nothing is kept for a record that fades within the memory that it has" {
  expect needed(100, :number, :number(0), []) == 0
  expect needed(100, :number, :blank, [:band(10_000), :nothing]) == 0
  expect needed(100, :number, :number(52_340), [:band(10_000), :nothing]) == 0
  expect needed(1, :text, :text("a".repeat(900)), [:prefix(700)]) == 0
  expect needed(1, :text, :text("a".repeat(1_500)), [:prefix(1_100)]) == 0
}

// Each lower bound is what the built server was seen to take.
test "enough is kept for each way that a record can grow, and not twice that" {
  expect 150 <= needed(40, :number, :number(0), [:band(10_000), :nothing]) < 300
  expect 13_000 <= needed(200, :number, :number(0), [:band(1_000_000_000)]) < 26_000
  expect 700 <= needed(1, :text, :text("a".repeat(1_500)), [:prefix(900), :nothing]) < 1_400
}

test "a small row that grows by one byte has its whole size kept" {
  expect needed(1, :number, :number(0), [:band(100)]) >= 18
}

test packed_number_bytes {
  63                    => 1
  -64                   => 1
  64                    => 2
  8_191                 => 2
  8_192                 => 3
  1_000_000_000_000_000 => 8
}
