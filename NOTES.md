# Notes

## Rules that must always hold
These are in a customer's words, and hold for a template as for a message. README.md's known limits say
where the program still falls short of them.

1. I hear every character of each of my serial numbers and codes once and in order, with its leading zeros,
   whichever label it has, whichever ear it's marked for, and even if my initials follow its label.
2. In the repeat, a number like fifteen or fifty is also given digit by digit.
3. No word is left out of what I hear. If one has no recording, the support line is told which.
4. The price, date or phone number that I hear is the one that was written, whatever a price is charged per.
   I hear "minus" if my price has one on its front, and I never hear it in the caller's currency by default
   when the message names another.
5. The repeat tells me all that the first version did, in the same order, and more slowly.
6. No message or template brings the support line down.
7. I hear a phone number that begins with a plus, has a group in brackets or comes straight after "at" or
   "on" the same, whether or not a serial was mentioned before it, unless it stands where a serial does.
8. I hear each field as the kind and value that the support line gave, whatever stands round it.
9. When I ask for one field again, I hear just the words that the repeat has for it, as slowly.
10. When a word of my name is spelled, I hear each of its letters once and in order. The support line is told
    of every word that was spelled for lack of a recording, and of no other.

Where rules 1 and 4 clash, a serial's characters come first. Rule 1 doesn't reach two ears under a singular
label, nor does rule 4 reach "$50/h" or "$50/MONTH". A filled template has no largest size, so for a huge one
rule 6 rests on the caller limiting its heap.

## Other rules
Digits are given the first of these readings that fits: a labeled serial, a date, a time, a price, a phone
number and a quantity. Anything else with a digit is spelled as a serial number, and so is a lone letter other
than "a" or "I".

### Labels
- **A label** is "serial", "serial no.", "Serial-No.", "S/N", "S/No." or "SN". After one, anything with a digit is a
  serial number, even if it looks like a date. No format is assumed.
- **An "is", a "will be", an = or a colon** later in the clause leads to a serial too, even past "left and right"
  or a remark between commas.
- **"Ser" or "Ser.",** in any case, is "serial" if "no", "nos", "number", "numbers" or # is next. Where a
  serial is expected and it may be a part of that, as in "S/N SER#15" or "S/N 12 SER. No fee", it's spelled.
- **"S.N." or "S.N",** in any case, is read as "S/N" if a colon, a #, a word with a digit, or a word in capitals
  and then one with a digit is next, even on a new line. Otherwise it's initials, as it is in "I.S.S.N. 15".
- **A label may follow a word and a slash,** but inside a labeled serial it's spelled. If the word has a digit,
  a serial has to follow: "HA200/SN 1550" has a label, and "your aid 12/SN" hasn't.
- **The "no"** of "serial no longer", "no later" and the like isn't part of a label.
- **The full stop of an initial or a title** that a label waits past keeps its pause, and ends the reach of a word
  such as "fee". A title may be in any case, and a comma may come straight before either, as in "Lee, Jr.".
  Where the capital may be the serial, as in "serial number J.", or "and" or a comma has ended the label's clause,
  only the rest of a name may come between the stop and a verb such as "is", a colon or a digit. Otherwise
  the stop ends the sentence.

### Serial numbers
- **A dash in a serial** is spoken, and a space is a pause. Upper and lower case sound alike. A symbol at
  either end, as in "serial -12-", is the sentence's.
- **Capitals after a label** are a serial number too. But if the message is written in them, or has the word
  "SERIAL", common short words aren't, nor are four or more letters with a vowel.
- **Letters in lower case** that are set apart from the digits are a word. With only symbols such as * between
  them, they're prose if 64 bytes pass with no digit.
- **An amount with a space and a currency after it** is still a price, if it has cents or other words have
  come since the label.

### Lists of serials
- **A plural label,** such as "serial numbers", "serials", "S/Ns" or "serial number(s)", begins a list. Each
  serial in it may have a # or the word "number" before it, and brackets, stars or backticks round it.
- **"Left" and "right"** may be in any case, before or after a serial, and with or without brackets or a colon.
  They're spoken where they stand, and the rest is read as it would be without them. Joined to more, as in
  LEFT-12, they're part of a serial.
- **A colon beside a side that comes after its serial** ends the list, from the second serial on, unless a comma,
  a semicolon, "and" or "or" is next. So "serial numbers 0017 (left) and 0018 (right): 1-15-2027" ends in a date.
- **A full stop** between a labeled serial and "Left:" or "Right:", in any case, gives the words that a semicolon
  would, with a full stop's pause. The serial's own side or brackets may come before it, and a new line after it.

### Dates and times
- **A date** is 3/4/2027, 3/4/27, 2027-03-04 or one with its month's name. 3/4 alone needs a word such as
  "on", "by" or a weekday before it.
- **A day that isn't on the calendar** in the caller's order is said as written, and never corrected. A year of
  two digits isn't given a century, and one of four is from 1900 to 2099.
- **A month** that's followed by both a day and a year doesn't take the number before it for its day. Nor does
  it take a count that follows it, which is a number with a unit, such as "15%" or "2 days".
- **A time** is 10:30, 9am or 2.15 p.m.

### Prices
- **A price** has $, £ or €, or its code or word, on either side. With none, it needs two decimal places,
  a word such as "costs" or "fee" leading to it, and no other unit after it. Any other number of places,
  as in $1.239, is said as a decimal, and never rounded.
- **A word such as "fee"** leads no further than its sentence. Where it leads to the start of the next line,
  spaces and quotes may come before the amount, but not a bullet or a bracket.
- **A message names a currency** by any sign, or by a code or a word in any case with no letter joined to it,
  even in "the pound key" or the serial "EUR15". A price that's then said as a decimal has two places.
- **A currency between two numbers** goes with the one that it touches. With a space on each side it's the
  second's, unless that has no cents and the first looks like a price: it has cents, the same currency joined to
  its front, or a word such as "refunded" leading to it. "EUR 5 EUR 6" is two prices. It doesn't go to a date, a time
  or a count, as in "50 EUR 3 days ago". With a tab on one side and a space on the other, it stays in its own column.
- **A space only groups thousands** in a price that has cents, and a currency or a word such as "costs" before it,
  as in "$1 250.00". Even then, "pay 2 150.00 EUR bills" is two bills.
- **A rate** is a slash and then two letters in any case, which are a word in lower case, or a longer word with
  lower case in it. "Costs 50/mo" has no price, so it's spelled.
- **A p or P** straight after £ and an amount with two places, as in "£1.50p", is silent, even in "£9.99p.a.".

### Phone numbers
- **A phone number** has 7 to 15 digits, and a plus, brackets, spaces, the shape 555-010-0199, or a word
  such as "call" earlier in the sentence. "Dial 911" and "ext. 15" count too. Its dashes are pauses.
- **Spaces join its groups** until there are ten digits, and later ones of three or more digits. Past ten, a
  shorter group is left out if a word follows, unless it's one of a run of pairs.
- **It ends** at a line break, two spaces or a spaced dash. It also ends at a space if a date, a time, a price or
  a count such as "24 hours" or "365 days" comes next.
- **Where a serial belongs,** digits aren't a phone number. That covers the +44 of "serial 0012 +44 20 7946 0958",
  and one after a comma or a new line in a list. After a later "is" or colon, as in "quote your serial number
  to us: …", they're only a phone number if they begin with a plus and have no dash or dot.

### Other numbers
- **A quantity** is below a billion. It has no leading zero, and at most four digits unless it has commas,
  or two if the sentence has mentioned a serial number. An ordinal has at most four, and its own ending.
- **A number is like fifteen or fifty** if it's said with thirteen to nineteen or thirty to ninety in it, as 115,
  52 and the 30th are. Twelve and twenty aren't. One that's written in words gets its digits in the repeat too.
- **Two numbers side by side** have a pause between them, unless they're one, as "twenty five" and "2 million" are.
- **A tab** never groups thousands, and a pause parts the amounts on either side of one. In all else it's a space.

### Dashes, other marks and clips
- **A dash** between prices, times, dates or weekdays, or in "3-5 days", is "to". One just before a number is
  "minus", though straight after a serial's label only if that's a price.
- **A hyphen on the front of a price** is "minus", whether a sign, a code, a digit or letters such as the US of "US$5"
  come first. That's so after any quote, star or comma, even in `**Repair**-$50`. It isn't if it's joined to a
  word, a number or a price before it, or follows a closing bracket, a %, a single dot or another hyphen.
- **Where a serial belongs,** "-EUR 15" is only a credit if it has cents, or a word such as "balance" came earlier.
- **Punctuation** is a pause, and quotes are silent. The signs & % @ + # / are said by name. Any other symbol
  is a word, which is reported unless a clip has that symbol as its name. Abbreviations other than
  months and labels aren't written out.
- **Every letter** counts as easily confused, so the repeat gives each of A to Z a word, as in "B as in bravo".
- **A word with no recording** fails the call even if only the repeat needs it.
- **A message with no words** has no steps.

### Templates
README.md says what a slot is, what fits each kind of field, and what the mistakes are.

- **A value** is tidied as a message is, and white space at its ends doesn't count. With nothing left, it's blank.
- **A code's** letters may be of any alphabet. A symbol ends a run of letters and digits, so the count to four
  starts again after it.
- **A phone's** spaces, dashes, dots and brackets may stand anywhere, even at its ends or unpaired. A line break
  inside it doesn't fit.
- **Which words of a name are spelled** goes by the clips that can say its repeat alone, so that by rules 5 and 9
  it's spelled alike in every slot and version. So a clip "Hello Ann" is no recording of the name Ann, nor is "Aura
  fifteen Pro" one of "Aura 15 Pro", whose repeat has digits in the middle. A word may be played in one place
  and spelled in another, as San is in "San Jose or San Mateo". Where phrases overlap, the words that are left
  over are those that would be reported for a text.
- **A name's letters** are those of the word in lower case, so İ is spelled as I, and a final Σ as ς. An accent that
  tidying can't join to its letter is a symbol. A lone letter that a text would spell anyway, such as the J of
  "J Aura", isn't listed as spelled. One that's a word, such as "A", is.
- **A stretch** knows nothing of the fields, so the "S.N." of "S.N. {serial}" is initials, and the s of "{name}'s" is spelled.
- **At a slot's edge,** a pause parts any two quantities, prices, dates, times or numbers in words, so that "{fee} {n}"
  isn't "fifteen dollars fifty". There's none before a price's "minus", or before "hundred", "thousand" or "million",
  even after a tab.
- **What a slot touches** is judged after tidying, so an en dash is a hyphen, and an invisible character parts nothing.
  Slots may touch each other. A brace's offset is in the template as it was passed.
- **One slot's mistakes** come in the order that README.md lists them. If it has several fields, each value is checked too.
- **Unrecorded words** are listed for the first version, then the repeat, then each field alone.
