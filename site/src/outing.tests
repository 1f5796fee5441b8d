import ./samples { played }

test "one find isn't enough to climb, and two in a row are" {
  expect played("+").level() == 0 and played("+").is_halfway()
  expect played("++").level() == 1 and not played("++").is_halfway()
}

test "a miss between two finds starts the count again" {
  expect played("+-+").level() == 0
  expect played("+-++").level() == 1
}

test "a find at the last level doesn't count toward this one" {
  expect played("+++").level() == 1
  expect played("++++").level() == 2
}

test "the third miss ends the outing" {
  expect played("-++-").lanterns_left() == 1 and not played("-++-").is_over()
  expect played("-++-+-").is_over()
}

test "clearing every level ends the outing" {
  expect not played("+".repeat(15)).is_over()
  expect played("+".repeat(16)).is_over() and played("+".repeat(16)).least_share() == 8
}

test "a single lucky find doesn't count as the least share needed" {
  expect played("+---").least_share() is none
  expect played("+++++---").least_share() == 70
}
