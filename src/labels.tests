import ./listening { heard }

fn words(text: Str) -> Text { heard(text).replace(",", "") }

test "\"Ser.\" is short for \"serial\"" {
  expect words("Ser. No. 1550") == "serial number one five five zero"
  expect words("Ser. Nos. 0015 and 03-04-2027 are ready.")
    == "serial numbers zero zero one five and zero three dash zero four dash two zero two seven are ready"
}
