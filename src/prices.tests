import ./conventions { Conventions }
import ./listening { heard, heard_in, repeated, britain }

expect heard("$1,250.05") == "one thousand two hundred fifty dollars and five cents"
expect heard("£1.01, £0.50, €1") == "one pound and one penny, fifty pence, one euro"
expect heard("$0.00 or $.99") == "zero dollars or ninety nine cents"
expect heard("$12000") == "twelve thousand dollars"
expect heard("2 $20 coupons") == "two, twenty dollars coupons"
expect heard("$5/month") == "five dollars slash month"

test "the currency may come before or after, as a sign, a code or a word" {
  written = each(
    "€12.40",
    "€ 12,40",
    "12.40€",
    "EUR 12.40",
    "EUR12.40",
    "12.40 eur",
    "12.40 euros",
    "€12.40 EUR",
  )
  expect heard("{written}.") == "twelve euros and forty cents"
}

test "a currency between two numbers goes with the one that's the price" {
  expect heard("{each("12.50€", "12.50 €", "12.50 EUR", "€12.50 EUR")} 3 days ago")
    == "twelve euros and fifty cents three days ago"
  expect heard("12€ 3 days ago") == "twelve euros three days ago"
  expect heard("Order 2 {each("€20", "€ 20", "EUR 20")}") == "order two, twenty euros"
  expect heard("2 $.50 coupons") == "two, fifty cents coupons"
  expect heard("1.00 EUR 20.10") == "one point zero zero, twenty euros and ten cents"
  expect heard("EUR 5.00 EUR 6") == "five euros six euros"
  expect heard("$5 EUR 6") == "five dollars six euros"
}

test "a currency doesn't go to a count or a date that follows it" {
  expect heard("It was 50 EUR 3 days ago") == "it was fifty euros three days ago"
  expect heard("It was 50 € 4 March") == "it was fifty euros the fourth of march"
}

test "a price with a space between its thousands is one price" {
  expect heard("$1 250.00") == "one thousand two hundred fifty dollars"
  expect heard("It costs 1\u{202f}250,00 €") == "it costs one thousand two hundred fifty euros"
}

test "a space parts two numbers that needn't be one price" {
  expect heard("$5 312 batteries") == "five dollars three hundred twelve batteries"
  expect heard("$5 100.00%") == "five dollars one hundred point zero zero percent"
  expect heard("Pay 2 150.00 EUR bills") == "pay two, one hundred fifty euros bills"
  expect heard("Item 1 250,00 €") == "item one, two hundred fifty euros"
}

test "after a word about money, an amount with cents is in the caller's currency" {
  expect heard("It costs 9.10") == "it costs nine dollars and ten cents"
  expect heard_in(britain, "Total: 9.10 plus tax") == "total, nine pounds and ten pence plus tax"
  expect heard("The fee for it is 9.10") == "the fee for it is nine dollars and ten cents"
}

test "a currency isn't guessed for what may not be money" {
  expect heard("It is 9.10") == "it is nine point one zero"
  expect heard("It costs 9") == "it costs nine"
  expect heard("The total is 9.10 hours") == "the total is nine point one zero hours"
  expect heard("Pay by 9.10") == "pay by nine point one zero"
}

test "an amount that isn't in whole cents is said as written, and never rounded" {
  expect heard("$1.239") == "dollars one point two three nine"
  expect heard("$1.5 million") == "dollars one point five million"
  expect heard("$2 million") == "dollars two million"
}

test "a minus sign is spoken, and a dash between clauses isn't" {
  expect heard("Balance: -$5") == "balance, minus five dollars"
  expect heard("Balance: $-5") == "balance, dollars minus five"
  expect heard("Balance - $5") == "balance, five dollars"
  expect heard("Balance--$5") == "balance, five dollars"
  expect heard("at -.5 or -4") == "at minus zero point five or minus four"
}

test "a credit keeps its minus where a serial number could have stood" {
  expect heard("The balance for this serial number is -$50").ends_with("is minus fifty dollars")
}

test "a price with its currency last isn't spelled as a serial number" {
  opening = "The fee for this serial number"
  expect heard("{opening} will be 50 dollars").ends_with("be fifty dollars")
  expect heard("{opening} is 49.10 EUR").ends_with("is forty nine euros and ten cents")
  expect heard("Serial 50 EUR") == "serial, five, zero, letter_e, letter_u, letter_r"
}

test "the repeat gives the dollars and the cents digit by digit" {
  expect repeated("$15.50")
    == "fifteen dollars, that is one five, and fifty cents, that is five zero"
}

test "a price with a slash and two letters after it is still a price" {
  expect repeated("The plan for serial 0012 is $15.50/mo.")
    .ends_with("is fifteen dollars, that is one five, and fifty cents, that is five zero, slash mo")
  expect heard("The plan is 50€/mo or 50 EUR/yr.")
    == "the plan is fifty euros slash mo or fifty euros slash yr"
  expect heard("Serial 0012/mo is ready.").replace(",", "")
    == "serial zero zero one two slash letter_m letter_o is ready"
}

test "two letters after anything but a price are still spelled with it" {
  opening = each("Your aid 1550", "It costs 50", "It is 9.10", "$5 for 1550", "Your aid 3/4/2027")
  expect heard("{opening}/mo").ends_with("slash, letter_m, letter_o")
  expect heard("$50/mo2").ends_with("five, zero, slash, letter_m, letter_o, two")
}

test "a label after a price and a slash still leads to its serial number" {
  expect heard("$50/SN 15") == "fifty dollars slash serial number, one, five"
}

test "the p of £1.50p only names the pence" {
  expect heard("It costs £1.50p.") == "it costs one pound and fifty pence"
  expect repeated("It costs £1.50p.") == "it costs one pound and fifty pence, that is five zero"
  expect heard("50p") == "five, zero, letter_p"
}

test "any other letters after an amount are still spelled with it" {
  expect heard(
    each("1.50p", "$1.50p", "GBP 1.50p", "£50p", "£1.5p", "£1.500p", "£1.50pp", "£1.50p2")
  ).contains("letter_p")
  expect heard("£1.50pounds") == "one pound and fifty pence"
}

test "a credit keeps its minus before a code, and after quotes, stars or a comma" {
  (written, units) = each(
    ("-EUR 15.50", "fifteen euros"),
    ("−GBP 15.50", "fifteen pounds"),
    ("-US$15.50", "us fifteen dollars"),
    ("'-$15.50'", "fifteen dollars"),
  )
  expect heard("Your balance is {written}.").starts_with("your balance is minus {units} and fifty")
  expect repeated("Your balance is {written}.").starts_with("your balance is minus {units}, that")
  expect heard("**-$15.50**") == "* * minus fifteen dollars and fifty cents * *"
  expect heard("Your balances are $20.00,-$15.50.")
    == "your balances are twenty dollars, minus fifteen dollars and fifty cents"
  expect repeated("Your balances are $20.00,-$15.50.").contains("dollars, minus fifteen dollars")
}

test "a range, a joining hyphen and a dash have no minus" {
  expect heard("It costs EUR 50-EUR 60.") == "it costs fifty euros to sixty euros"
  expect heard(each("Repair - $50.", "Repair-$50.")) == "repair, fifty dollars"
  expect heard("Your bill—$15.50—is due.") == "your bill, fifteen dollars and fifty cents, is due"
}

test "a credit keeps its minus where its price is said in parts" {
  price = each("EUR 1.5 million", "2 million euros", "U.S. $5", "EUR 50/h", "50 EUR 3 days ago")
  expect heard("'-{price}'").starts_with("minus")
}

test "a word about money still leads to a credit in quotes" {
  expect heard("Your balance is '-1 250.00 EUR'")
    == "your balance is minus one thousand two hundred fifty euros"
  expect heard("Your balance is '-15,50'")
    == "your balance is minus fifteen dollars and fifty cents"
}

test "a hyphen after a quote or before a word is no minus without a price" {
  expect not heard(each("'-2 domes'", "-Fee $50", "-Europe 15", "-EUR only", "It is 50,-€."))
    .contains("minus")
}

test "a serial number that looks like a price is still spelled after a hyphen" {
  expect heard("Serial number -EUR 1550")
    == "serial number, letter_e, letter_u, letter_r, one, five, five, zero"
  expect heard("Serial number -EUR 15.50") == "serial number minus fifteen euros and fifty cents"
}

test "a price with no currency is a plain decimal if the message names another than the caller's" {
  expect heard("Price (EUR): 49{each(".", ",")}99") == "price, eur, forty nine point nine nine"
  expect repeated("Price (EUR): 49,99")
    == "price, eur, forty nine, that is four nine, point nine nine"
  expect heard("Price (EUR): 1 250.00")
    == "price, eur, one thousand two hundred fifty point zero zero"
  expect heard(
    each(
      "The fee in euros is 49.99.",
      "Total (£): 49.99",
      "The price is 49.99 (GBP).",
      "Prices are in pounds. The fee is 49.99.",
    )
  )
    .trim_suffix(", gbp")
    .ends_with("forty nine point nine nine")
}

test "a price keeps its own currency, and the caller's if no other is named" {
  expect heard("The fee is €45, and the total is 49.99.")
    == "the fee is forty five euros, and the total is forty nine point nine nine"
  expect heard_in(Conventions { ..britain, currency: :euros }, "Price (EUR): 49.99")
    == "price, eur, forty nine euros and ninety nine cents"
}

test "a pause parts a price that's said as a decimal from the number after it" {
  expect heard("In euros it costs 49.99 15 times")
    == "in euros it costs forty nine point nine nine, fifteen times"
}

test "a tab parts two amounts, where a space would group their thousands" {
  expect heard("Total\t2\t150.00 EUR") == "total two, one hundred fifty euros"
  expect heard("Left aid\t$50\t150.00")
    == "left aid fifty dollars, one hundred fifty point zero zero"
  expect heard("It costs $1 250.00.") == "it costs one thousand two hundred fifty dollars"
}

test "a word about money doesn't lead to a time on another line or in another clause" {
  expect heard("Fee: $50\nTime: 10.30") == "fee, fifty dollars, time, ten point three zero"
  expect heard("There is no charge, and your appointment has moved to 10.30.")
    .ends_with("moved to ten point three zero")
}

test "a word about money leads to the start of the next line, and past a plain comma or \"and\"" {
  opening =
    each("Fee:\n", "The fee for parts and labor is ", "The fee for the repair, with tax, is ")
  expect heard("{opening}49.99.").ends_with("forty nine dollars and ninety nine cents")
  expect heard("{opening}'-49.99'").ends_with("minus forty nine dollars and ninety nine cents")
  expect heard("Charge your aids and update to 2.15").ends_with("two dollars and fifteen cents")
}
