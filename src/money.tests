test "a share is rounded to the nearest pesewa, and a half goes up" {
  expect share(1, 0.49) == 0 and share(1, 0.5) == 0.01
  expect share(3, 0.75) == 0.02 and share(2, 0.75) == 0.02
  expect share(1_000_000, 100) == 1_000_000
}

test "a total is shown as any other sum is" (pesewas: Int) {
  expect show_total(pesewas) == show(Cedis.units(pesewas))
}
