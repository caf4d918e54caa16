import ./samples { amounts, dates }

test "an amount becomes the band that it's in" {
  expect coarsened(amounts(52_340, 52_340), :number, :band(10_000)) == amounts(50_000, 59_999)
  expect coarsened(amounts(50_000, 59_999), :number, :band(50_000)) == amounts(50_000, 99_999)
  expect coarsened(amounts(0, 0), :number, :band(100)) == amounts(0, 99)
  expect coarsened(amounts(-1, -1), :number, :band(100)) == amounts(-100, -1)

  (least, most) = (-max_amount, max_amount)
  expect coarsened(amounts(least, least), :number, :band(7)) == amounts(least, least + 5)
  expect coarsened(amounts(most, most), :number, :band(7)) == amounts(most - 6, most)
}

test "a date becomes its month, and then its year" {
  february = dates("2024-02-01", "2024-02-29")
  expect coarsened(dates("2024-02-10", "2024-02-10"), :date, :month) == february
  expect coarsened(february, :date, :year) == dates("2024-01-01", "2024-12-31")
}

test "a text becomes its first characters" {
  expect coarsened(:text("Zürich"), :text, :prefix(2)) == :prefix("Zü")
  expect coarsened(:text("N1"), :text, :prefix(2)) == :prefix("N1")
  expect coarsened(:text("N1"), :text, :prefix(3)) == :text("N1")
}

test "erasing a field also hides that it was blank" {
  expect coarsened(:blank, :number, :band(100)) == :blank
  expect coarsened(:blank, :number, :nothing) == :erased
}

test "a finer step never brings detail back" {
  year = dates("2024-01-01", "2024-12-31")
  expect coarsened(amounts(0, 999), :number, :band(10)) == amounts(0, 999)
  expect coarsened(year, :date, :month) == year
  expect coarsened(:prefix("S"), :text, :prefix(3)) == :prefix("S")
  expect coarsened(:erased, :date, :year) == :erased
}

test can_follow {
  :band(50), :band(10)   => true
  :band(25), :band(10)   => false
  :band(10), :band(50)   => false
  :year, :month          => true
  :month, :year          => false
  :prefix(2), :prefix(3) => true
  :prefix(4), :prefix(3) => false
  :nothing, :band(10)    => true
  :band(10), :nothing    => false
}
