const usual = Quote { nicks: 15, job: 20, promise: 60 }
const stranger = Memory { your_sole: 125, nicks_sole: 63 }

test "a stranger remembers Nick's pasteboard, and guesses at a nailed sole" {
  expect Memory(:ada) == stranger
}

test "a steady walker reckons a year of each choice" {
  expect reckon(:nicks, usual, stranger, :steady) == 86    // 15 * 365 / 63
  expect reckon(:job, usual, stranger, :steady) == 64      // (20 + 2) * 365 / 125
  expect reckon(:promise, usual, stranger, :steady) == 65  // 60 + 2 * 365 / 125
  expect choose(usual, stranger, :steady) == :job
  expect choose(Quote { ..usual, promise: 58 }, stranger, :steady) == :promise
}

test "a tie goes to the smaller commitment" {
  expect choose(Quote { ..usual, promise: 59 }, stranger, :steady) == :job
  expect choose(Quote { nicks: 15, job: none, promise: 81 }, stranger, :steady) == :nicks
}

test "the same wait sends the impatient to Nick, and not the patient" {
  kept_waiting = Memory { ..stranger, your_wait: 5 }
  expect choose(usual, kept_waiting, :impatient) == :nicks
  expect choose(usual, kept_waiting, :patient) == :job
}

test "nobody pays for years that they can't see" {
  expect reckon(:job, usual, Memory { ..stranger, your_sole: each(365, 2000) }, :steady) == 22
}

test "a promise that goes unused feels dearer each year" {
  idle = Memory { ..stranger, your_sole: 1000, idle_years: 3 }
  expect reckon(:promise, usual, idle, :steady) == 98
  expect choose(Quote { ..usual, job: none }, idle, :steady) == :nicks
}

test "people look 6, 12 or 18 months ahead, and count a day's wait as $4, $2 or $1" {
  known = Memory { your_sole: 2_000, nicks_sole: 15, your_wait: 10 }
  expect Temper.all.map(temper => reckon(:nicks, usual, known, temper))
    == [some(182), some(365), some(547)]
  expect Temper.all.map(temper => reckon(:job, usual, known, temper))
    == [some(60), some(40), some(30)]
}
