import ./listening { heard, repeated }

fn words(text: Str) -> Text { heard(text).replace(",", "") }

test "\"Ser.\" is short for \"serial\"" {
  expect words("Ser. No. 1550") == "serial number one five five zero"
  expect words("Ser. Nos. 0015 and 03-04-2027 are ready.")
    == "serial numbers zero zero one five and zero three dash zero four dash two zero two seven are ready"
}

test "\"Ser\" is a word of its own unless a label's noun is next" {
  expect words("Ser. 15 {each("Ser nr", "Ser notes", "laser no")}").count("serial") == 0
  expect words("Your aid SER-NO15").starts_with("your aid letter_s letter_e letter_r dash")
}

test "\"Ser. No.\" may have a hyphen or touch its serial number" {
  expect words(each("Ser.-No. 15", "Ser-No 15", "ser.no.15", "Ser#15")) == "serial number one five"
}

test "SER is spelled where it may be a part of a serial number" {
  serial =
    each("SER#15", "SER#AB", "SER NO 15", "SER.NO.15", "12 SER NO ZN 15", "12 SER. No fee is due")
  expect words("Serial number {serial}").contains("letter_s letter_e letter_r")
}

test "a second serial number may have a \"Ser. No.\" of its own" {
  label = each("Ser. No.", "ser no", "SER. NO.", "SER NO.", "SER #")
  expect words("{label} 15 {label} 50") == "serial number one five serial number five zero"
  expect words("Serial number ({label}): 15") == "serial number serial number one five"
}

test "\"S.N.\" is a label before a serial number, and initials before a name" {
  expect words("S.N. 1550") == "serial number one five five zero"
  expect repeated("S.N. ZN 15 is ready.").replace(",", "")
    == "serial number letter_z as in zulu letter_n as in november one five is ready"
  expect words("Signed, S.N. Patel, 15 January 2027.")
    == "signed letter_s letter_n patel the fifteenth of january twenty twenty seven"
}

test "\"S.N.\" may touch its serial number, which may have symbols in it" {
  expect words("S.N.15") == "serial number one five"
  expect words("S.N. a#5") == "serial number letter_a hash five"
}

test "\"S.N.\" is initials before anything else, and at the end of longer ones" {
  message = each(
    "Signed, S.N.",
    "S.N. Patel 15",
    "S.N. PATEL, 15 January",
    "S.N. Patel,15 January",
    "S.N. AB CD 15",
    "Call S.N. (555) 010-0199",
    "S.N. is 15",
    "I.S.S.N. 1550",
    "S.N15",
  )
  expect words(message).contains("letter_s letter_n")
}

test "where a serial number is expected, \"S.N.\" is spelled, and so is what follows it" {
  expect words("Serial number {each("S.N.", "S.N")} 15")
    == "serial number letter_s dot letter_n one five"
  expect words("S.N. 15 S.N. 50") == "serial number one five letter_s dot letter_n five zero"
  expect words("s.n. 15 s.n. 50") == "serial number one five serial number five zero"
  expect words("Serial 15 S.N. We have 50").ends_with("letter_s dot letter_n we have fifty")
}

test "\"SN\" is a label after a word and a slash, but not inside a labeled serial number" {
  expect words("Model/SN 1550") == "model slash serial number one five five zero"
  expect words("Serial AB/SN 12 is ready.")
    == "serial letter_a letter_b slash letter_s letter_n one two is ready"
}

test "\"SN\" after a slash is spelled wherever it may be a part of a serial number" {
  message = each(
    "Serial AB/SN 12",
    "SERIAL AB/SN 12",
    "Serial 0012 AB/SN 12",
    "Serial numbers 15 and AB/SN 12",
    "Your aid AB/SN12",
  )
  expect words(message).ends_with("slash letter_s letter_n one two")
  expect words("Serial (800) 555/SN 0012").ends_with("slash letter_s letter_n zero zero one two")
  expect words("Your aid 12/SN{each(" is ready", ". 15 are ready", ", 15 are ready", "")}")
    .starts_with("your aid one two slash letter_s letter_n")
}

test "a label after a word with a digit may lead to a serial number with none" {
  expect words("HA2/SN QX") == "letter_h letter_a two slash serial number letter_q letter_x"
}
