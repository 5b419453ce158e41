test "there are eighty walkers, from the mail carrier to the librarian" {
  expect Person.all.size == 80
  expect Person.all.max_by(person => person.pace)?.trade == "mail carrier"
  expect Person.all.min_by(person => person.pace)?.trade == "librarian"
}

test "each gait begins where its label says" {
  expect Person.nadia.pace == 5_900 and Person.nadia.gait() == :light
  expect Person.leo.pace == 6_000 and Person.leo.gait() == :middling
  expect Person.lola.pace == 9_800 and Person.lola.gait() == :middling
  expect Person.bruno.pace == 10_000 and Person.bruno.gait() == :heavy
}
