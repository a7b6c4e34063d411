import ./listening { heard }

expect heard("3-5 working days") == "three to five working days"
expect heard("$10–$20") == "ten dollars to twenty dollars"
expect heard("9-5pm") == "nine to five letter_p letter_m"
expect heard("9:00-12:10") == "nine o'clock to twelve ten"
expect heard("March 3-5") == "march third to fifth"
expect heard("3-5 March") == "third to the fifth of march"
expect heard("Monday-Friday, same-day") == "monday to friday, same day"

test "a dash that may be part of a serial number is spoken" {
  expect heard("Aid 12-34 is ready") == "aid, one, two, dash, three, four, is ready"
  expect heard("12-03-04-2027").count("dash") == 3
}
