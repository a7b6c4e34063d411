# Reviews

## 2027-01-08, of commit 981eed7
I called the library through hosts/c/say.c, with the month first, dollars, and the vocabulary and each
message's own words as clips. Below, capitals are letters' names, and | is a pause.

I tried about 400 messages and fields by hand, and 1,500 generated names with overlapping phrases as clips.
Each generated name kept its letters, and was played once the words in `spelled` had been recorded. I also
tried 31 kinds of long, repetitive message, 200,000 clips, eight threads at once, a heap's `limit` and a
kind that doesn't exist. Nothing crashed, and no realistic input was slow.

### Bugs, worst first
In each of these, the call succeeds with no warning, unless it says otherwise.

1. **A credit loses its minus, and is heard as a debt.**
   - Input: `Your balance is -EUR 15.50.`
   - Right: "minus fifteen euros and fifty cents", as for `-€15.50` and `-15.50 EUR`, by rule 4.
   - Heard: "your balance is | fifteen euros and fifty cents". The repeat has no minus either.
   - It's also lost in `−GBP 15.50` (a true minus sign), `-US$15.50`, `'-$15.50'`, `**-$15.50**` and
     `$20.00,-$15.50`. In double quotes it's kept.
2. **A phone number loses its first group after a person whose name is a month's.**
   - Input: `Call Jan 06 12 34 56 78.`
   - Right: "call jan | zero six | one two | …", as after "Call Ann", by rule 4.
   - Heard: "call january sixth | one two | three four | five six | seven eight", which can't be dialed.
   - Likewise, `Call April 1 800 555 0199.` is "call april first | eight zero zero | …".
3. **A price runs into the number after it, and is heard as another price.**
   - Input: `We refunded $15 50 days ago.`
   - Right: a pause after "dollars". NOTES.md has one between two numbers side by side, and names
     "fifteen dollars fifty" as the thing to avoid.
   - Heard: "we refunded fifteen dollars fifty days ago", with no pause in the first version.
4. **A labeled serial after dots is said as a quantity.**
   - Input: `Serial number ending in …1550.`, or the same with three dots.
   - Right: "one five five zero", as for `****1550`. That's rule 1, and NOTES.md says that a symbol at a
     serial's end is the sentence's.
   - Heard: "serial number ending in | one thousand five hundred fifty".
   - `Serial number: .015` is "zero point zero one five", with a zero that wasn't written.
5. **A price with no sign loses its currency before most words, or after a minus.**
   - Input: `The fee is 49.99 after insurance.`
   - Right: "forty nine dollars and ninety nine cents", as before "with insurance". NOTES.md asks for two
     places, a word such as "fee", and no other unit after it, and "after" isn't a unit.
   - Heard: "the fee is forty nine point nine nine after insurance".
   - So it is before "today", "now", "before March 4", "because" and "a month". `Your balance is -15.50.` is
     "minus fifteen point five zero", though without the minus it's a price.
6. **A phone number is said partly as quantities if something is joined to it.**
   - Input: `Call 555 210 1550x215.`
   - Right: digit by digit, as it is with a space before the x. It has ten digits, spaces and "call".
   - Heard: "call five hundred fifty five | two hundred ten | one five five zero X two one five".
   - `Call (555) 210-1550/TTY 711.` begins with "five hundred fifty five" too, and `Call 0171/123 4567.`
     ends with "four thousand five hundred sixty seven".
7. **Some lone letters are taken for words.** NOTES.md says that any but "a" and "I" is spelled, and isn't listed.
   - Input: the name `Ann É Ng`, with the clip `letter_é`.
   - Right: `spelled` has "ann" and "ng", as it would with a J in the middle (rule 13).
   - It has "é" too. As a text, the call fails and reports "é". The name `J-P Ng` lists "j" and "p".

### For the owner to decide
The notes or the ticket allow each of these, but it could hurt a customer.

- **Should a clip "St. Louis" say the name "St. Louis"?** The full stop is a pause, which no phrase crosses, so
  it's "S T | L O U I S" although that very clip is there. Nor are "John F Kennedy", "Smith & Sons" or
  "Aura 2" played by clips of those names. "St Louis", with no full stop, is played.
- **Should a name be searched for labels and dates, as a text is?** The clinic "SN Hearing" is "serial number |
  H E A R I N G", even with a clip of that name, and "Mar 3 Clinic" begins with "march third".
- **Should the initial of "Ann A. Smith" be the letter?** If the word "a" is recorded, that clip is played.
- **Should other apostrophes be silent in a name?** `O´Neil` and `Oʼneil` (U+00B4 and U+02BC) fail the call, so
  that customer gets no update.
- **Should a name of only punctuation, such as "...", fit?** It does, and nothing is said for it.
- **Should short words be spelled straight after a label, in a message with no lower case?** `S/N: MAR 05` is
  "serial number | march fifth", `S/N: EUR 1550` is a price, and the A of `S/N: 1550 A` is the word "a".
  README.md's advice on writing a message doesn't warn of this.
- **Should a spaced dash end a phone number?** `Call 555 - 210 - 1550` is "five five five | two hundred ten |
  one thousand five hundred fifty". README.md doesn't warn of this either.
