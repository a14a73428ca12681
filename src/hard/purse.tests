test "a word costs a penny, but articles, 's and punctuation are free" {
  expect price("the oldest person") == 2
  expect price("An owner of a pug") == 3
  expect price("[the (pug’s owner), the baker's neighbor!]") == 4
  expect price("the one who lives next-door to the pug") == 7
}

test "each rating includes its limit" {
  expect rating(28) == "Postmaster" and rating(29) == "Sorter"
  expect rating(45) == "Sorter" and rating(46) == "Valued Customer"
}
