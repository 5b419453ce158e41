test "the same sole lasts a light walker twelve times as long as a heavy one" {
  sole = Sole(:yours(:stitched))
  expect sole.days_left(2_000) == 1000
  expect sole.days_left(24_000) == 84
}

test "a sole has something left until its very last step" {
  nearly = Sole(:nicks(:pasteboard)).after(499_999)
  expect nearly.percent_left() == 1 and not nearly.is_worn_through()
  expect nearly.after(1).percent_left() == 0 and nearly.after(1).is_worn_through()
  expect nearly.after(9_000) == nearly.after(1)
}

test "it doesn't matter how the steps are split up" (make: Make, first: u32, second: u32) {
  expect Sole(make).after(first).after(second) == Sole(make).after(Int(first) + second)
}

test "each grade lasts twice as long as the one before, and Nick's improve a little" {
  expect Grade.all.map(grade => Sole(:yours(grade)).days_left(10_000)) == [50, 100, 200, 400, 800]
  expect StickOn.all.map(stick_on => Sole(:nicks(stick_on)).days_left(10_000)) == [50, 65, 80]
}

test "a better grade takes more leather and more hours" {
  expect Grade.all.map(grade => grade.leather) == [1, 2, 3, 4, 6]
  expect Grade.all.map(grade => grade.hours) == [3, 6, 10, 14, 20]
}
