import ./listening { heard, repeated, serials_in }

test "every character is spoken, with the leading zeros and the dash" {
  expect heard("Serial 00B-7 is ready") == "serial, zero, zero, letter_b, dash, seven, is ready"
}

test "the repeat gives a word for each letter, and tells O from zero" {
  expect repeated("m0O") == "letter_m, as in mike, zero, letter_o, as in oscar"
}

test "a label makes a serial number of anything with a digit" {
  label = each(
    "Serial ",
    "serial number: ",
    "Serial no. ",
    "serial No.",
    "serial #",
    "S/N:",
    "SN ",
    "Serial ID: ",
    "Serial num. ",
    "Serial number (S/N): ",
    "Serial number ending in ",
    "Serial number (left aid): ",
    "Serial - ",
    "serial number:",
    "Serial number:\n",
    "SERIAL NUMBER IS ",
    "The serial number of your aid is ",
  )
  serial = each(
    "15",
    "1550",
    "0050",
    "2027-01-15",
    "03/04/2027",
    "555-010-0199",
    "49.99",
    "15th",
    "1,500",
    "NO15",
    "a#1*2:b",
  )
  expect serials_in("{label}{serial}{each("", ".", ", thanks", " (left)")}") == [serial]
}

test "letters that could be a label are spelled when they follow one" {
  letters = each("SN", "NO", "IS", "ID")
  expect serials_in("Serial number {letters}.") == [letters]
  expect serials_in("Serial number {letters} 15") == [letters, "15"]
}

test "a label is said in full" {
  expect heard(each("S/N: 7", "sn 7", "Serial no. 7")) == "serial number, seven"
}

expect serials_in("Serial number 12 AB 50 is ready") == ["12", "AB", "50"]
expect serials_in("Serial numbers 15, 16 and 2027-01-15 are ready") == ["15", "16", "2027-01-15"]
expect serials_in("Your serial number is QXZ.") == ["QXZ"]
expect serials_in("SERIAL 15 IS READY. Thank you") == ["15"]
expect serials_in("Serial 15 I'll check") == ["15"]
expect serials_in("We fixed HA-0012/B.Then size B") == ["HA-0012/B", "B"]
expect serials_in("Your serial number is missing, and I need a photo") == []

test "a serial number is kept whole however long it is, once it has a digit or is in capitals" {
  serial =
    each("{"x*".repeat(32)}1", "1{"*x".repeat(500)}", "{"X*".repeat(500)}1", "0".repeat(1000))
  expect serials_in("The serial number is {serial}.") == [serial]
}

test "a character with no name is a word of its own, so that it's reported" {
  expect heard("serial 1§É") == "serial, one, §, letter_é"
}

test "left and right don't end a list of serial numbers" {
  expect heard("Serial numbers 2026-11-14 (left) and 2026-11-15 (right) are ready.")
    .replace(",", "")
    .ends_with("left and two zero two six dash one one dash one five right are ready")
  expect repeated("Serial numbers ZN 641771 (left) and ZN 641772 (right) are ready.")
    .replace(",", "")
    .ends_with(
      "left and letter_z as in zulu letter_n as in november six four one seven seven two right are ready"
    )
  expect heard("Serial numbers: left ZN 15, right ZN 50.").replace(",", "")
    == "serial numbers left letter_z letter_n one five right letter_z letter_n five zero"
  expect heard("Serial numbers 0017 (left) and 0018 (right) ship on 1-15-2027 for $50.")
    .replace(",", "")
    .ends_with("right ship on january fifteenth twenty twenty seven for fifty dollars")
}

test "a # before each serial number doesn't end their list" {
  list = each("#15, #ZN 50", "#15 (left) and #ZN 50 (right)", "left #15 right #ZN 50")
  expect serials_in("Serial numbers: {list}") == ["15", "ZN", "50"]
  expect serials_in("Serial numbers: #15 and #16, order #50") == ["15", "16"]
}

test "a side is enough to part two serial numbers" {
  list = each(
    "left: 15 right: 50",
    "15 (left) 50 (right)",
    "15 (left) right: 50",
    "15 right: 50",
    "15 - left 50 - right",
    "15: left 50: right",
    "left:15,right:50",
    "\nLeft: 15\nRight: 50",
  )
  expect serials_in("Serial numbers {list}") == ["15", "50"]
}

test "a side keeps the pauses of its brackets and its colon" {
  expect heard("Serial numbers (LEFT) 1 and RIGHT: and 2")
    == "serial numbers, left, one, and right, and, two"
}

test "a serial number with a group in brackets is still one after a side" {
  expect heard("Serial numbers (800) 555-0198 (left) and (800) 555-0199 (right)").count("dash") == 2
}

test "outside a list of serial numbers, left and right are like any other word" {
  expect serials_in(
    "{each("Serial", "The numbers show that serial", "Serials vary, and serial")} 15 left 3/4/2027"
  ) == ["15"]
  expect serials_in("Serial numbers 15 and 16 have left 3/4/2027") == ["15", "16"]
  expect serials_in("Serial number LEFT 15") == ["LEFT", "15"]
}

test "in a message that's written in capitals, letters that aren't a word are still spelled" {
  expect serials_in("S/N: ZN 15") == ["ZN", "15"]
  expect serials_in("SERIAL NUMBER 12 AB 50 IS READY") == ["12", "AB", "50"]
  expect serials_in("SERIAL NUMBER: BTE 1550. Your aid is ready") == ["BTE", "1550"]
}

test "a label still leads to its serial numbers if it's plural or has a hyphen" {
  expect heard("{each("Serial nos.", "Serial number(s):", "S/Ns")} 15 and 50")
    == "serial numbers, one, five, and, five, zero"
  expect serials_in("{each("Serial-No.", "Serial ID no.")} 1550") == ["1550"]
}

test "the \"no\" of \"no longer\" isn't short for \"number\"" {
  expect heard("That serial no longer has a warranty") == "that serial no longer has a warranty"
}

test "a label leads to its serial number across the rest of its clause" {
  expect serials_in("The serial numbers of your left and right aids are 15 and 50") == ["15", "50"]
  expect serials_in("Your serial number, printed on the case, is 2027-01-15") == ["2027-01-15"]
  expect serials_in("Your new serial number will be ZN 1550") == ["ZN", "1550"]
}

test "a label doesn't lead into another clause" {
  opening = each(
    "Your serial is valid and the warranty ends",
    "The warranty for this serial is valid, ends",
    "Your serial is valid, so the date is",
  )
  expect serials_in("{opening} 3/4/2027") == []
}

test "brackets or other marks round each serial number don't end their list" {
  list = each("(15) and (2027-01-15)", "**15** and **2027-01-15**", "\n* 15\n* 2027-01-15")
  expect serials_in("Serial numbers {list}") == ["15", "2027-01-15"]
  expect serials_in("Serial number = 15") == ["15"]
}

test "a bracket that isn't round a serial number still ends their list" {
  expect serials_in("Serial numbers 15 and {each("50", "(50)", "**50**", "* 50")} (3/4/2027)")
    == ["15", "50"]
  expect serials_in("Your aids (serial numbers 15 and 50), 3/4/2027") == ["15", "50"]
}

test "a full stop between the two ears doesn't end their list" {
  expect heard("Serial numbers: Left: 1550. Right: 03-04-2027. Ships 3/4/2027.")
    .replace(",", "")
    .ends_with(
      "right zero three dash zero four dash two zero two seven ships march fourth twenty twenty seven"
    )
  expect heard("Serial numbers 1550 and 1551. Right now 15 aids are ahead of yours.")
    .contains("right now fifteen aids")
}

test "a full stop between the ears may follow a side, a bracketed group or a single label" {
  expect serials_in("Serial numbers 15: left, 16: right. Left: 50") == ["15", "16", "50"]
  expect serials_in("Serial numbers 15 {each("left.", "- left. ")}Right: 50") == ["15", "50"]
  expect serials_in("Serial {each("1550 (left)", "**1550**")}. Right: 1551") == ["1550", "1551"]
  expect serials_in("Serial numbers (800) 555-0199. Right: 1550") == ["800", "555-0199", "1550"]
  expect serials_in("Serial number: Left: 1550. Right: 1551") == ["1550", "1551"]
}

test "any other full stop ends a list" {
  opening = each(
    "Serial numbers. Right:",
    "Serial numbers 15 and 50 are ready. Right:",
    "Serial numbers 15 and 50 (3/4/2027). Right:",
    "Serial numbers 15 and 50. Right",
    "Serial numbers 15 and 50. Rights:",
    "Serial numbers 15 and 50. Right aid:",
    "Serial numbers 15 and 50... Right:",
    "Serial numbers 15 and 50! Right:",
    "Your aid 0015. Right:",
  )
  expect heard("{opening} 1550").ends_with("one thousand five hundred fifty")
}

test "each way round a limit that README.md gives has its serial numbers spelled" {
  expect serials_in("Your aid, serial ZN 1550") == ["ZN", "1550"]
  expect serials_in("1. Serial 1550\n2. Serial 1551").filter(serial => serial.size > 1)
    == ["1550", "1551"]
  expect serials_in("Serial numbers:\n1550\n1551") == ["1550", "1551"]
  expect serials_in("Serial numbers 0017 and 0018 left on 3/4/2027") == ["0017", "0018"]
}

test "the full stop of an initial or of \"St.\" doesn't part a label from its serial number" {
  expect heard("The serial number for Ann B. Lee is 1550.")
    == "the serial number for ann, letter_b, lee is, one, five, five, zero"
  expect heard("The serial number for J. Lee is ZN 1550.")
    .ends_with("lee is, letter_z, letter_n, one, five, five, zero")
  expect heard("The serial number for the aid at St. Mary's is 10-12-2015.")
    .replace(",", "")
    .ends_with("is one zero dash one two dash two zero one five")
}

test "a full stop ends a label's sentence after its serial number, or after any other word" {
  expect heard("Serial number 1550 B. Your appointment is 3/4/2027.")
    .ends_with("march fourth, twenty twenty seven")
  expect heard("The serial number is on the box. The total is 1550.")
    .ends_with("one thousand five hundred fifty")
}

test "initials don't lose a serial number that comes after its label's clause" {
  name = each("Mr. and Mrs. J. Lee", "Lee, Ann B.", "Al and J. P. Lee-Ray")
  expect serials_in("The serial number for {name} is 1550.").last() == "1550"
}

test "a full stop that may be an initial's is taken for one, as README.md warns" {
  expect serials_in("The serial number is on side B. The total is 1550.") == ["B", "1550"]
}

test "an initial's full stop still ends what a word about money leads to" {
  expect heard("The fee for the serial of Ann B. Lee went to 10.30")
    .ends_with("ten point three zero")
}

test "a word such as \"call\" still marks a phone number past an initial" {
  expect not heard("Have your serial ready and call Ann B. Lee: 555-010-0199").contains("dash")
}
