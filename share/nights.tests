import ../src/samples { day }

test "the first night and the last are covered, and no others" {
  covered = Nights(day("2027-03-05"), 6)
  expect covered.has(day("2027-03-05")) and covered.has(day("2027-09-04"))
  expect not covered.has(day("2027-03-04")) and not covered.has(day("2027-09-05"))
}

test "months that end in a shorter one don't run into the next" {
  expect Nights(day("2027-01-31"), 1).last == day("2027-02-27")
}
