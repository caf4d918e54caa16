import ./samples { amounts }

const net = [Term { at: 0, is_subtracted: false }, Term { at: 1, is_subtracted: true }]

test "a total is as vague as its inputs, and no vaguer" {
  band = amounts(100, 199)
  seven = amounts(7, 7)
  expect total([seven, seven], net) == :between(0, 0)
  expect total([band, seven], net) == :between(93, 192)
  expect total([seven, band], net) == :between(-192, -93)
  expect total([band, band], net) == :between(-99, 99)
  expect total([band, :blank], net) == :between(100, 199)
  expect total([band, :erased], net) == :erased
}
