test "a trim goes to the nearest multiple, and a tie goes toward zero" {
  (trim, step, expected) = each(
    (11_978, 1000, 12_000),
    (25_039, 1000, 25_000),
    (17_500, 5000, 15_000),
    (17_501, 5000, 20_000),
    (2500, 5000, 0),
    (1, 2, 0),
    (1, 3, 0),
    (2, 3, 3),
    (11_978, 1, 11_978),
    (500_000, 1_000_000, 0),
    (500_001, 1_000_000, 1_000_000),
  )
  side = each(-1, 1)
  expect rounded(Millis.units(side * trim), step).units == side * expected
}

test "a multiple that's beyond 1000 ms doesn't count, even if it's the nearest" {
  side = each(-1, 1)
  expect rounded(Millis(side * 999), 7000) == Millis(side * 994)
  expect rounded(Millis(side * 1000), 600_000) == Millis(side * 600)
  expect rounded(Millis(side * 999), 5000) == Millis(side * 1000)
}
