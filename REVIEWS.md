# Reviews

## 2027-01-08, of commit 981eed7
I called the library through hosts/c/say.c, with the month first, dollars, and the vocabulary and each
message's own words as clips. Below, capitals are letters' names, and | is a pause.

I tried about 400 messages and fields by hand, and 1,500 generated names with overlapping phrases as clips.
Each generated name kept its letters, and was played once the words in `spelled` had been recorded. I also
tried 31 kinds of long, repetitive message, 200,000 clips, eight threads at once, a heap's `limit` and a
kind that doesn't exist. Nothing crashed, and no realistic input was slow.

### Bugs, worst first
In each of these, the call succeeds with no warning, unless it says otherwise.

1. **A credit loses its minus, and is heard as a debt.**
   - Input: `Your balance is -EUR 15.50.`
   - Right: "minus fifteen euros and fifty cents", as for `-€15.50` and `-15.50 EUR`, by rule 4.
   - Heard: "your balance is | fifteen euros and fifty cents". The repeat has no minus either.
   - It's also lost in `−GBP 15.50` (a true minus sign), `-US$15.50`, `'-$15.50'`, `**-$15.50**` and
     `$20.00,-$15.50`. In double quotes it's kept.
2. **A phone number loses its first group after a person whose name is a month's.**
   - Input: `Call Jan 06 12 34 56 78.`
   - Right: "call jan | zero six | one two | …", as after "Call Ann", by rule 4.
   - Heard: "call january sixth | one two | three four | five six | seven eight", which can't be dialed.
   - Likewise, `Call April 1 800 555 0199.` is "call april first | eight zero zero | …".
3. **A price runs into the number after it, and is heard as another price.**
   - Input: `We refunded $15 50 days ago.`
   - Right: a pause after "dollars". NOTES.md has one between two numbers side by side, and names
     "fifteen dollars fifty" as the thing to avoid.
   - Heard: "we refunded fifteen dollars fifty days ago", with no pause in the first version.
4. **A labeled serial after dots is said as a quantity.**
   - Input: `Serial number ending in …1550.`, or the same with three dots.
   - Right: "one five five zero", as for `****1550`. That's rule 1, and NOTES.md says that a symbol at a
     serial's end is the sentence's.
   - Heard: "serial number ending in | one thousand five hundred fifty".
   - `Serial number: .015` is "zero point zero one five", with a zero that wasn't written.
5. **A price with no sign loses its currency before most words, or after a minus.**
   - Input: `The fee is 49.99 after insurance.`
   - Right: "forty nine dollars and ninety nine cents", as before "with insurance". NOTES.md asks for two
     places, a word such as "fee", and no other unit after it, and "after" isn't a unit.
   - Heard: "the fee is forty nine point nine nine after insurance".
   - So it is before "today", "now", "before March 4", "because" and "a month". `Your balance is -15.50.` is
     "minus fifteen point five zero", though without the minus it's a price.
6. **A phone number is said partly as quantities if something is joined to it.**
   - Input: `Call 555 210 1550x215.`
   - Right: digit by digit, as it is with a space before the x. It has ten digits, spaces and "call".
   - Heard: "call five hundred fifty five | two hundred ten | one five five zero X two one five".
   - `Call (555) 210-1550/TTY 711.` begins with "five hundred fifty five" too, and `Call 0171/123 4567.`
     ends with "four thousand five hundred sixty seven".
7. **Some lone letters are taken for words.** NOTES.md says that any but "a" and "I" is spelled, and isn't listed.
   - Input: the name `Ann É Ng`, with the clip `letter_é`.
   - Right: `spelled` has "ann" and "ng", as it would with a J in the middle (rule 13).
   - It has "é" too. As a text, the call fails and reports "é". The name `J-P Ng` lists "j" and "p".

### For the owner to decide
The notes or the ticket allow each of these, but it could hurt a customer.

- **Should a clip "St. Louis" say the name "St. Louis"?** The full stop is a pause, which no phrase crosses, so
  it's "S T | L O U I S" although that very clip is there. Nor are "John F Kennedy", "Smith & Sons" or
  "Aura 2" played by clips of those names. "St Louis", with no full stop, is played.
- **Should a name be searched for labels and dates, as a text is?** The clinic "SN Hearing" is "serial number |
  H E A R I N G", even with a clip of that name, and "Mar 3 Clinic" begins with "march third".
- **Should the initial of "Ann A. Smith" be the letter?** If the word "a" is recorded, that clip is played.
- **Should other apostrophes be silent in a name?** `O´Neil` and `Oʼneil` (U+00B4 and U+02BC) fail the call, so
  that customer gets no update.
- **Should a name of only punctuation, such as "...", fit?** It does, and nothing is said for it.
- **Should short words be spelled straight after a label, in a message with no lower case?** `S/N: MAR 05` is
  "serial number | march fifth", `S/N: EUR 1550` is a price, and the A of `S/N: 1550 A` is the word "a".
  README.md's advice on writing a message doesn't warn of this.
- **Should a spaced dash end a phone number?** `Call 555 - 210 - 1550` is "five five five | two hundred ten |
  one thousand five hundred fifty". README.md doesn't warn of this either.

## 2027-01-08, second review, of commit 8adfc1f
I looked where the review above didn't, with the same caller, clips and notation. Its bugs are still open,
and aren't listed again. The month comes first and the currency is dollars, unless an input says otherwise.

I tried about 600 inputs by hand: the day first, pounds, lines and columns, numbers in words, ranges, labels
that are far from their serials, and slots' edges. These found nothing:
- 3,000 generated messages of well-labeled values, under all six conventions. Each had the same words as a
  template with those values as fields.
- Every assigned Unicode character, in a word, a serial, a code and a name. Recording what was reported was enough.
- From C: null pointers of size 0, text and clips that aren't UTF-8, conventions that don't exist, a stack of
  128 KB, 120,000 calls with no growth in memory, and a template of 20,000 fields.

### Bugs, worst first
In each of these, the call succeeds with no warning. In an input, `\t` is a tab and `\n` is a line break.

1. **A price is said in the caller's currency although the message names another.**
   - Input: `Price (EUR): 49.99`, or `The fee in euros is 49.99.`
   - Right: euros, or at least no other currency, by rule 4.
   - Heard: "price | eur | forty nine dollars and ninety nine cents".
   - It's dollars in `Total (£): 49.99`, `The price is 49.99 (GBP).` and `The fee is 49.99 in euros.` too.
2. **Two columns become one much larger price.**
   - Input: `Total\t2\t150.00 EUR`
   - Right: "two | one hundred fifty euros", as after "Qty", by rule 4. NOTES.md lets a space group thousands,
     and nobody groups them with a tab.
   - Heard: "total two thousand one hundred fifty euros".
   - `Left aid\t$50\t150.00` is "fifty thousand one hundred fifty dollars".
3. **A year, a day or a count takes the next price's sign, and becomes a price.**
   - Input: `Balance as of March 4, 2027 $-50.00`
   - Right: the date, and then a credit of fifty dollars, by rule 4. After `3/4/2027`, the year and the minus are kept.
   - Heard: "march fourth | two thousand twenty seven dollars to fifty dollars".
   - So it is with two spaces or more after the sign. `Paid March 4 $  50.00` is "paid march four dollars fifty
     point zero zero".
4. **A time or a version is said as money if a word such as "fee" came earlier, even on another line.**
   - Input: `Fee: $50\nTime: 10.30`
   - Right: no price for the time, as when a full stop ends the first line. NOTES.md asks for a word such as
     "fee" that leads to the number, and this one leads to $50.
   - Heard: "fee | fifty dollars | time | ten dollars and thirty cents".
   - `There is no charge, and your appointment has moved to 10.30.` ends in the same price, and
     `Charge your aids and update to 2.15.` in "two dollars and fifteen cents".
5. **An initial or an abbreviation between a label and its serial loses the label.**
   - Input: `The serial number for Ann B. Lee is 1550.`
   - Right: "one five five zero", as for "Ann Lee". That's rule 1, and NOTES.md says that an "is" later in the
     clause leads to a serial.
   - Heard: "… is one thousand five hundred fifty". The serial 10-12-2015 there is "october twelfth twenty fifteen".
   - "St. Mary's", "Prof. Lee" and "9 a.m. Monday" do the same. With no full stop, 10-12-2015 is also a date after
     `The serial number of your aid and charger is`, or `… of your new, repaired aid is`.
6. **Two days of a named month, or a fraction, are heard as a date in another month.**
   - Input, with the day first: `The clinic is closed on 4/5 March.`
   - Right: only March, by rule 4. `14/15 March` is spelled, which would do.
   - Heard: "the clinic is closed on the fourth of may march".
   - With the month first, `Take them out after 1/2 hour.` is "… after january second hour", and
     `Turn the dome by 1/4 turn.` is "… by january fourth turn".
7. **The repeat gives the digits of a number that wasn't written.**
   - Input: `It costs between a thousand and fifteen hundred dollars.`
   - Right: the digits of fifteen or of 1500, by rule 2.
   - Heard in the repeat: "a thousand and fifteen, that is one zero one five | hundred dollars".
   - "between five hundred and fifteen hundred" gets "that is five one five".
8. **Opening hours are heard as a phone number, or as more of one.**
   - Input: `Call 555 0199 9.00-17.00.`
   - Right: a number of seven digits, by rule 4, and then the hours. After "We are open", they keep their dots and dash.
   - Heard: "call | five five five | zero one nine nine | nine | zero zero | one seven | zero zero".
   - `Call us 9.00-17.00.` is heard as a number to dial too.
9. **A range with spaces round its dash loses its "to".**
   - Input: `It costs $50 – $60.`
   - Right: "fifty dollars to sixty dollars". NOTES.md says that a dash between prices, times, dates or weekdays is "to".
   - Heard: "it costs fifty dollars | sixty dollars". So it is in `9am – 5pm`, `March 4 - March 6` and `Monday – Friday`.
   - `Open 9:00 -17:00.` is "nine o'clock minus seventeen hundred".
10. **A phone number with a space inside its brackets is said partly as quantities.**
    - Input: `Call (+44 20) 7946 0958.`
    - Right: digit by digit. It has twelve digits, a plus, brackets and "call".
    - Heard: "call | plus forty four | twenty | seven nine four six | zero nine five eight".
    - `Call (0 30) 12 34 56.` is "zero | thirty | twelve | thirty four | fifty six".

### For the owner to decide
The notes allow each of these, or don't say, but it could hurt a customer.

- **Should a currency beside a price's slot be a mistake, as `${fee}` is?** With the price 15.50, `{fee} EUR` is
  "fifteen dollars and fifty cents eur", and `€ {fee}` is in dollars too.
- **Should a dot and digits beside a slot be a mistake?** With the count 15, `{n}.50 dollars` is "fifteen | fifty cents".
- **Should "and" between two numbers have a pause?** With a count of 2000 and a price of 50, `{n} and {fee}` is
  "two thousand and fifty dollars".
- **Should a minus be heard if it's set apart, or comes last?** `− $15.50`, with a true minus sign, and `$15.50-`
  are both heard as a debt.
- **Should other verbs lead to a serial?** 10-12-2015 is a date after `Your serial number has changed to`, "remains"
  or "is listed as". A label that comes last doesn't count either, so `1550 is your serial number.` has a quantity.
- **Should a label's last word be spelled with the serial?** `Serial number-1550` is "serial | N U M B E R dash one
  five five zero". `Serial No.-1550` isn't.
- **Should a price be spelled after any mention of a serial and a later "is"?** `The fee for this serial number is 49.99.`
  ends in "four nine dot nine nine".
- **Should short numbers to dial be said by their digits?** `Call 116 123.` is "one hundred sixteen | one hundred
  twenty three". `Call us on 999.` and `Ext: 1550` are quantities too.
- **Should a # with no number after it be "hash"?** `Press # to hear it again.` is "press number to hear it again".
- **Should a question mark in a clip's name matter?** If "Your aid is ready?" is listed before "Your aid is ready.",
  the question is played for the statement.
