import ./form { Step }
import ./samples { amounts, dates }
import ./value { Amount, max_amount }

fn field_of(kind: Kind, details: [Detail]) -> Field {
  Field { name: "a", kind, steps: details.map(keep => Step { event: "closed", keep }) }
}

fn number(amount: Amount) -> Value { amounts(amount, amount) }

test "a new number is cut to the band that any version shows, and otherwise stays whole" {
  income = field_of(:number, [:band(100), :band(10_000), :band(50_000), :nothing])
  new = number(61_777)
  expect cut(new, income, [number(52_340), :blank]) == new
  expect cut(new, income, [amounts(-100, -1)]) == amounts(61_700, 61_799)
  expect cut(new, income, [amounts(50_000, 59_999), :blank]) == amounts(60_000, 69_999)
  expect cut(new, income, [:blank, amounts(0, 49_999), amounts(0, 99)]) == amounts(50_000, 99_999)
  expect cut(:blank, income, [amounts(0, 99)]) == :blank
}

test "a band that stops short at the largest amounts still stands for its step's whole width" {
  income = field_of(:number, [:band(3), :band(9), :band(63)])
  (least, most) = (-max_amount, max_amount)
  expect cut(number(100), income, [amounts(most - 1, most)]) == amounts(99, 101)
  expect cut(number(100), income, [amounts(least, least + 54)]) == amounts(63, 125)

  // This band has one amount in it, so it shows as exact.
  expect cut(number(100), income, [number(least)]) == number(100)
}

test "a new date is cut to a month or a year" {
  born = field_of(:date, [:month, :year])
  new = dates("2024-02-10", "2024-02-10")
  expect cut(new, born, [dates("1980-01-01", "1980-01-01")]) == new
  expect cut(new, born, [dates("1980-01-01", "1980-01-31")]) == dates("2024-02-01", "2024-02-29")
  expect cut(new, born, [dates("1980-01-01", "1980-12-31")]) == dates("2024-01-01", "2024-12-31")
}

test "a new text is cut to as many characters as a prefix has" {
  town = field_of(:text, [:prefix(5), :prefix(3), :prefix(1)])
  expect cut(:text("Genève"), town, [:prefix("Zür")]) == :prefix("Gen")
  expect cut(:text("Genève"), town, [:prefix("Züric"), :text("Zug")]) == :prefix("Genèv")
  expect cut(:text("Zü"), town, [:prefix("Gen")]) == :text("Zü")
  expect cut(:text("Genève"), town, [:text("Zü")]) == :text("Genève")
}
