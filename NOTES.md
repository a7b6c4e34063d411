# Notes

## Open questions
- **Is "serial number is -EUR 15" a credit or a serial?** Rules 1 and 14 clash there. It's a credit if it has
  cents, or a word such as "balance" came earlier. Otherwise rule 1 wins, so it's spelled and has no "minus".
  A credit that's joined to a labeled serial, as in "serial 0012,-$15.50", is spelled with it, dash and all.

## Rules that must always hold
1. I hear every character of my serial number once and in order, with its leading zeros, whichever label it has.
2. In the repeat, a number like fifteen or fifty is also given digit by digit.
3. No word is left out of what I hear. If one has no recording, the support line is told which.
4. The price, date or phone number that I hear is the one that was written, whatever a price is charged per.
5. The repeat tells me all that the first version did, in the same order, and more slowly.
6. No message brings the support line down.
7. I hear a phone number that begins with a plus, has a group in brackets or comes straight after "at" or
   "on" the same, whether or not a serial was mentioned before it, unless it stands where a serial does.
8. I hear every character of both my serial numbers once and in order, whichever ear each is marked for.
9. I hear each field as the kind and value that the support line gave, whatever stands round it.
10. When I ask for one field again, I hear just the words that the repeat has for it, as slowly.
11. Rules 2, 3, 5 and 6 hold for a template too, and rule 1 holds for a code as for a serial.
12. When a word of my name is spelled, I hear each of its letters once and in order.
13. The support line is told of every word that was spelled for lack of a recording, and of no other.
14. If my price is written with a minus on its front, I hear "minus".
15. I never hear a price in the caller's currency by default when the message names another.
16. I hear every character of my serial number once and in order, even if my initials follow its label.

## Decided
SPEC.md doesn't answer these, and the owner has settled them.

- **Is 03/04/2027 in March or April, and which currency is "costs 49.99" in?** A message can't say,
  so the caller does, on every call.
- **Should a message with an unrecorded word be played at all?** No. The call fails and lists every
  such word, even if only the repeat needs it, so that no caller can play a message with a hole in it.
  Only a name field's own words are spelled instead.
- **Is the dash in a serial number a character?** Yes, and it's spoken. Upper and lower case sound alike.
- **Which numbers are "like fifteen and fifty"?** Any that's said with thirteen to nineteen or thirty
  to ninety in it, such as 115, 52 and the 30th. Twelve and twenty aren't.
- **Which letters are easily confused?** All of them, since on a phone each sounds like some other.
- **Is what follows a later "is" or colon "straight after a label"?** "Quote your serial number to us: …"
  can't be told from "The serial number of your aid: …". So by rule 1 it's only a phone number if it
  begins with a plus and has no dash or dot that would go unspoken.
- **Is the +44 of "serial 0012 +44 20 7946 0958" a further group of the serial?** It stands where one
  would, so it isn't taken for a phone number. The same goes after a comma or a new line in a list.
- **Whose is the colon in "serial numbers 0017 (left) and 0018 (right): 1-15-2027"?** The sentence's, so
  a date follows. From the second serial on, a colon beside a side that comes after its serial ends the
  list, unless a comma, a semicolon, "and" or "or" is next.
- **Is "left" a side in "serial numbers 0017 and 0018 left 3/4/2027"?** Yes, so the date is spelled as
  one more serial. "Left on 3/4/2027" has a date.
- **Is the 50 of "serial number 12 (50)" or "12 - 50" a further group?** No. It can't be told from a remark
  after the serial, so it's said as "fifty".
- **Is a symbol at either end of a serial, as in "serial -12-", a part of it?** No, it's the sentence's.
- **Whose is the currency in "12 EUR 3"?** It goes with the number that it touches. With a space on each
  side it's the second's, unless that has no cents and the first looks like a price: it has cents, the same
  currency joined to its front, or a word such as "refunded" leading to it. "EUR 5 EUR 6" is two prices.
  It doesn't go to a date, a time or a count, as in "50 EUR 3 days ago".
- **Is "€1 250" one price?** No, since it can't be told from "€5 312 batteries". A space only groups thousands
  in a price that has cents, and a currency or a word such as "costs" before it, as in "$1 250.00". Even
  then, "pay 2 150.00 EUR bills" is two bills.
- **What do the maker's serial numbers look like?** They have no fixed format, so the library assumes
  none. Letters set apart from the digits are a word if they have no label ("your aid ZN 1550") or
  are in lower case, and 1550 is then a quantity. The full stop of "1. 1550" ends a list.
- **Does "serial 0012.Thank you" lack a space?** It can't be told from a serial with a dot in it, so THANK
  is spelled with it. So is the 's of "serial 0012's battery".
- **Is there a date in "the warranty for this serial number ends 3/4/2027"?** It stands where a serial would,
  so by rule 1 it's spelled, as it is after "is" or "will be". "Ends on 3/4/2027" has a date.
- **Where does "555 0199 15 aids" end?** Spaces join groups until there are ten digits, and later ones of three
  or more digits, so the 15 is dialed. Past ten, a shorter group is left out if a word follows, unless it's
  one of a run of pairs. A line break, two spaces or a spaced dash always ends a phone number.
- **Is the hyphen of a line that begins "-2 domes" a bullet?** No, it's "minus", so that no credit loses its sign.
- **Is "on 24/7" a date, and is "weighs 2.50 pounds" a price?** The first is, where the day comes first, and
  the second always is.
- **Does rule 4 reach "$50/h" or "$50/MONTH"?** No. Only two letters, or a longer word with lower case in it, are a
  rate, so these are spelled, as "dollars five zero slash H". The way round is a price field: "{fee}/month".
- **Does rule 8 reach two ears under one singular label?** No. "Serial number: Left: 1550. Right: 03-04-2027" isn't
  a list, with a full stop or a semicolon, so its second serial is heard as a date. The way round is a code
  field for each ear.
- **Should a filled template have a largest size?** No. A long value in very many slots needs the memory of the
  message that they'd make, so there rule 11 rests on the caller limiting its heap, as README.md says.

## Other rules
Digits are given the first reading below that fits.

- **After a label** (serial, serial no., Serial-No., S/N, S/No., SN), anything with a digit is a serial
  number, even if it looks like a date. A space in it is a pause.
  - An "is", a "will be", an = or a colon later in the clause leads to one too, even past "left and right"
    or a remark between commas.
  - An amount with a space and a currency after it is still a price, if it has cents or other words have
    come since the label.
  - Capitals are a serial number too. But if the message is written in them, or has the word "SERIAL",
    common short words aren't, nor are four or more letters with a vowel.
  - A plural label, such as "serial numbers", "serials", "S/Ns" or "serial number(s)", begins a list. Each
    serial in it may have a # or the word "number" before it, and brackets, stars or backticks round it.
  - "Ser" or "Ser.", in any case, is "serial" if "no", "nos", "number", "numbers" or # is next. Where a
    serial is expected and it may be a part of that, as in "S/N SER#15" or "S/N 12 SER. No fee", it's spelled.
  - "S.N." or "S.N", in any case, is read as "S/N" if a colon, a #, a word with a digit, or a word in capitals
    and then one with a digit is next, even on a new line. Otherwise it's initials, as it is in "I.S.S.N. 15".
  - A label may follow a word and a slash, as in "Model/SN", but inside a labeled serial it's spelled. If the
    word has a digit, a serial has to follow: "HA200/SN 1550" has a label, and "your aid 12/SN" hasn't.
  - The "no" of "serial no longer", "no later" and the like isn't part of a label.
  - Words in lower case with only symbols such as * between them are prose, if 64 bytes pass with no digit.
- **"Left" and "right"** don't end such a list, in any case, before or after a serial, and with or without
  brackets or a colon. They're spoken where they stand, and the rest is read as it would be without
  them. Joined to more, as in LEFT-12, they're part of a serial.
- **A full stop** between a labeled serial and "Left:" or "Right:", in any case, gives the words that a semicolon
  would, with a full stop's pause. The serial's own side or brackets may come before it, and a new line after
  it. Any other full stop ends a list.
- **The full stop of a lone capital,** or of "St.", "Prof.", "Jr." or "Sr." in any case, doesn't part a label from the
  serial that it waits for. It keeps its pause, and ends the reach of a word such as "fee".
  - A comma straight before the initial or title, as in "Lee, Jr.", doesn't part them either.
  - Where the capital may be the serial, as in "serial number J.", or "and" or a comma has ended the label's clause,
    only the rest of a name may come between the stop and a verb such as "is", a colon or a digit. Otherwise
    the stop ends the sentence.
- **A date** is 3/4/2027, 3/4/27, 2027-03-04 or one with its month's name. 3/4 alone needs a word such as
  "on", "by" or a weekday before it. A day that isn't on the calendar in the caller's order is said as
  written, and never corrected. A year of two digits isn't given a century, and one of four is from 1900 to 2099.
  A month that's followed by both a day and a year doesn't take the number before it for its day.
  Nor does it take a count that follows it, which is a number with a unit, such as "15%" or "2 days".
- **A time** is 10:30, 9am or 2.15 p.m.
- **A price** has $, £ or €, or its code or word, on either side. With none, it needs two decimal places,
  a word such as "costs" or "fee" leading to it, and no other unit after it. Any other number of places,
  as in $1.239, is said as a decimal, and never rounded.
  - Such a word leads no further than its sentence, nor past a comma with "and", "but" or "so" next. On a later
    line it only leads to an amount that begins the very next one. Spaces and quotes may come first, but not a
    bullet or a bracket.
  - With none, it's in the caller's currency, unless the message names another anywhere. Then it's said as a
    decimal with two places. Any sign names one, and so does a code or a word in any case, with no letter joined
    to it, even in "the pound key" or the serial "EUR15".
  - A slash and two letters after it, in any case, are read as "/month" is. The letters are a word in lower
    case, such as "mo", which needs a clip. "Costs 50/mo" has no price by this rule, so it's spelled.
  - A p or P straight after £ and an amount with two places, as in "£1.50p", is silent, even in "£9.99p.a.".
    "50p" is spelled.
- **A phone number** has 7 to 15 digits, and a plus, brackets, spaces, the shape 555-010-0199, or a word
  such as "call" earlier in the sentence. "Dial 911" and "ext. 15" count too. Its dashes are pauses.
  It ends at a space if a date, a time, a price or a count such as "24 hours" or "365 days" comes next.
  If the sentence has mentioned a serial, with no such word since, it also needs a plus, a group in
  brackets, or "at" or "on" straight before it, and mustn't stand where a serial does: straight after a
  label, as a further group, or next in a list.
- **A quantity** is below a billion. It has no leading zero, and at most four digits unless it has commas,
  or two if the sentence has mentioned a serial number. An ordinal has at most four, and its own ending.
- **Anything else with a digit** is spelled as a serial number, and so is a lone letter other than "a" or "I".
- A dash between prices, times, dates or weekdays, or in "3-5 days", is "to". One just before a number is "minus",
  though straight after a serial's label only if that's a price.
- A hyphen on the front of a price is "minus", whether a sign, a code, a digit or letters such as the US of "US$5"
  come first. That's so after any quote, star or comma, even in `**Repair**-$50`. It isn't if it's joined to a
  word, a number or a price before it, or follows a closing bracket, a %, a single dot or another hyphen.
- Two numbers side by side have a pause between them, unless they're one, as "twenty five" and "2 million" are.
- A tab never groups thousands, and a pause parts the amounts on either side of one. A currency between two numbers,
  with a tab on one side and a space on the other, stays in its own column. In all else a tab is a space.
- A number that's written in words gets its digits in the repeat too.
- Punctuation is a pause, and quotes are silent. The signs & % @ + # / are said by name. Any other symbol
  is a word, which is reported unless a clip has that symbol as its name. Abbreviations other than
  months and labels aren't written out.
- If two clips have the same name, the first is played. A message with no words has no steps.

### Templates
README.md says what a slot is, what fits each kind of field, and what the mistakes are.

- **A value** is tidied as a message is, and white space at its ends doesn't count. With nothing left, it's blank.
- **A code's** letters may be of any alphabet. A symbol ends a run of letters and digits, so the count to four
  starts again after it.
- **A phone's** spaces, dashes, dots and brackets may stand anywhere, even at its ends or unpaired. A line break
  inside it doesn't fit.
- **Which words of a name are spelled** goes by the clips that can say its repeat alone, so that by rules 5 and 10
  it's spelled alike in every slot and version. So a clip "Hello Ann" is no recording of the name Ann, nor is "Aura
  fifteen Pro" one of "Aura 15 Pro", whose repeat has digits in the middle. A word may be played in one place
  and spelled in another, as San is in "San Jose or San Mateo". Where phrases overlap, the words that are left
  over are those that would be reported for a text.
- **A name's letters** are those of the word in lower case, so İ is spelled as I, and a final Σ as ς. An accent that
  tidying can't join to its letter is a symbol. A lone letter that a text would spell anyway, such as the J of
  "J Aura", isn't listed as spelled. One that's a word, such as "A", is.
- **A stretch** knows nothing of the fields, so the "S.N." of "S.N. {serial}" is initials, and the s of "{name}'s" is spelled.
- **At a slot's edge,** a pause parts any two quantities, prices, dates, times or numbers in words, so that "{fee} {n}"
  isn't "fifteen dollars fifty". There's none before a price's "minus", or before "hundred", "thousand" or "million",
  even after a tab.
- **What a slot touches** is judged after tidying, so an en dash is a hyphen, and an invisible character parts nothing.
  Slots may touch each other. A brace's offset is in the template as it was passed.
- **One slot's mistakes** come in the order that README.md lists them. If it has several fields, each value is checked too.
- **Unrecorded words** are listed for the first version, then the repeat, then each field alone.
