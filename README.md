# Phone prompts
This library helps a hearing aid maker's support line say repair updates clearly. The line's C program
passes in a message and the names of its recorded clips. It gets back the clips and pauses that say the
message, and a slower version for repeating, which spells out the numbers and letters that are easily
confused. A word that has no recording is reported, and never skipped.

There are two ways to give it a message, and **a template is the safer one.**
- If you know what each value is, [fill a template](#fill-a-template) with fields. Nothing is guessed about
  a code, a phone number, a date, a count or a price, and a customer can hear one of them again by itself.
- If you only have the text, [pass it as it is](#prepare-a-message). The library decides from the context whether
  digits are a date, a price, a phone number or a serial number, and it can decide wrongly.

Either way, read the [known limits](#known-limits) before you write for customers.

| Written | First | Repeat |
|-|-|-|
| serial 05B | serial, zero, five, B | serial, zero, five, B as in bravo |
| $15.50 | fifteen dollars and fifty cents | fifteen dollars, that is one five, and fifty cents, that is five zero |
| 3/13/2027 | March thirteenth, twenty twenty seven | March thirteenth, that is one three, twenty twenty seven |
| call 555-0199 | call, five five five, zero one nine nine | the same, more slowly |

## Try it
hosts/c/say.c is a small caller, which prints each clip in brackets and each pause in milliseconds. Run these
commands in this folder, with `stet` and a C compiler on your path. The lines that begin with # are their output.

    stet build --lib c phone_prompts.stet -o dist/c    # or `stet release`, to ship it
    cc -O2 -iquote dist/c hosts/c/say.c dist/c/libphone_prompts.a -pthread -o dist/say
    dist/say --vocabulary | cat - hosts/c/phrases.txt > dist/clips.txt

    echo 'Your hearing aid is ready in 15 days.' | dist/say dist/clips.txt
    # first: [Your hearing aid] [is ready] [in] [fifteen] [days] 800
    # repeat: [Your hearing aid] 200 [is ready] 200 [in] 200 [fifteen] 400 [that] 200 [is] 200 [one] 200 [five] 700 [days] 1500

    echo 'Your earmold is ready.' | dist/say dist/clips.txt
    # no recording: earmold

`stet prove` checks the proofs, and `stet test --scripts` runs the tests, including those of that caller.

## Prepare a message
`phone_prompts_prepare(message, clips, &conventions)` returns two lists of steps, `first` and
`repeat`. A step is a position in your list of clips, or a pause. If any word has no recording, it
returns those words instead. The conventions say whether 3/4 is in March or April, and the currency
of a price that's written without one. If the message names another currency anywhere, as "Price (EUR):
49.99" does to a caller in dollars, such a price is said as a plain decimal.

- **Name each clip by what it says,** which may be a word or a phrase. Case, hyphens and full
  stops don't matter. The fewest clips are used, but a phrase isn't played across a pause.
- **Record `phone_prompts_vocabulary()` once.** It's all the words for numbers, dates, prices and
  spelling. The clip `letter_a` is the letter's name, and `xray` is "X-ray".
- **Make the call inside `phone_prompts_TRY`,** as say.c does. Otherwise text that isn't UTF-8, or a
  lack of memory, ends your process.

It keeps nothing between calls. A message of a megabyte takes about a second. NOTES.md has the exact
rules for reading a message.

## Fill a template
`phone_prompts_prepare_template(template, fields, clips, &conventions)` takes a template and a list of
fields in place of a message. It returns `first` and `repeat`, and in `fields`, the steps that repeat
each of yours alone, in your list's order. Unrecorded words are reported as they are for a message,
even if only a field alone lacks them, unless they're [spelled as a name's](#spell-a-name).

    echo 'Serial number {serial} is ready in {wait} days.' |
      dist/say --template --field serial code 05B --field wait count 15 dist/clips.txt
    # first: [serial number] 350 [zero] 150 [five] 150 [letter_b] 350 [is ready] [in] [fifteen] [days] 800
    # repeat: [serial number] 700 [zero] 400 [five] 400 [letter_b] 400 [as] 200 [in] 200 [bravo] 700 [is ready] 200 [in] 200 [fifteen] 400 [that] 200 [is] 200 [one] 200 [five] 700 [days] 1500
    # field serial: [zero] 400 [five] 400 [letter_b] 400 [as] 200 [in] 200 [bravo] 700
    # field wait: [fifteen] 400 [that] 200 [is] 200 [one] 200 [five] 700

A field has a name, a kind and a value, which is text. Its kind alone decides how it's read.

| Kind | What fits | How it's said |
|-|-|-|
| code | Any serial, order or tracking number | Every character is spelled. It pauses at white space, and after every fourth in a run of letters and digits, if two or more are still to come. |
| phone | 3 to 15 digits, with an optional plus before the first. Spaces, dashes, dots and round brackets part its groups. | Digit by digit |
| date | 2027-03-04, or 2027-03 for a month, on the calendar from 1900 to 2099 | In the caller's order |
| count | Plain digits below a billion, with no leading zero unless it's 0 | As a quantity |
| price | An optional minus, an optional $, £ or €, and a count, with two decimal places or none | In the caller's currency, if it has no sign |
| text | Anything. Its braces are never slots. | As a message of its own |
| name | Anything, as for a text | As a text, but a word that has no recording is spelled |

A slot is a field's name in braces, and the name has one or more of a to z, digits and underscores. A
field may fill several slots. One that no slot names is ignored and has no steps, so you can pass a
whole record, as long as all of it is UTF-8. Each stretch between slots is read as a message of its own,
and keeps its pauses. A phrase's clip may span a slot's edge.

Nothing is guessed or corrected. Before it looks for recordings, the call fails with every mistake, in the
template's order, and say.c exits with 3. All but the first give the name, once for each sort.

| Mistake | What's wrong |
|-|-|
| `stray_brace` | The brace at this offset in bytes is no part of a slot. |
| `touching` | The slot touches a letter, a digit, a hyphen, $, £ or €, as in "{day}th" or "{low}-{high}". |
| `no_field` | The slot has no field. |
| `several_fields` | Several fields have the slot's name. |
| `misfit` | The value is blank, or doesn't fit its kind. |

Time and memory go by the size of the template once it's filled, and a megabyte can take a few seconds and
over a gigabyte. A long value in many slots multiplies that. If you don't bound those yourself, set the
`limit` of the heap that you give `phone_prompts_TRY`, so that such a call ends and your process doesn't.

## Spell a name
You can't record every customer, clinic and town in advance, so pass those as fields of the kind `name`. A
word of one that has no recording is spelled, and the call goes on. The result's `spelled` lists those
words for you to record later, in lower case, each once and in the order that they're first heard.

    echo 'Your hearing aid is ready, {who}.' | dist/say --template --field who name Ng dist/clips.txt
    # first: [Your hearing aid] [is ready] 450 [letter_n] 150 [letter_g] 800
    # repeat: [Your hearing aid] 200 [is ready] 900 [letter_n] 400 [as] 200 [in] 200 [november] 700 [letter_g] 400 [as] 200 [in] 200 [golf] 1500
    # field who: [letter_n] 400 [as] 200 [in] 200 [november] 700 [letter_g] 400 [as] 200 [in] 200 [golf] 700
    # spelled: ng

- **A spelled word sounds as a serial's letters do,** with no pause after every fourth. Its apostrophes are silent.
- **One clip may say several of a name's words,** as "San Jose" does. But a clip that takes in the words
  round it, such as "Hello Ann", doesn't keep it from being spelled, since a field may be heard alone.
- **A word of the vocabulary, a symbol and a letter's name are never spelled.** If one has no recording, the
  call fails and reports it. The vocabulary only has the letters A to Z, so record others that your
  customers' names have, such as `letter_é` for José.

## Known limits
Each of these can mislead a customer, and the call gives no warning. Where a value in a message is
misheard, the safest way round is to pass it as a template's field. Each limit gives another way too.

### Fields
- **"{fee} EUR" is said in the caller's currency.** To a caller in dollars it's "fifteen dollars eur", and
  "€ {fee}" is in dollars too. Put the sign in the field's value, as in "€15".
- **Keep all of a number in one field.** With a count of 15, "{n}.50 dollars" is "fifteen, fifty cents".
- **Put a comma between two numbers' slots.** "{n} and {fee}" can be "two thousand and fifty dollars", and a tab
  between two slots adds no pause before a price's "minus".
- **A name is searched for labels and dates, as a text is.** "SN Hearing" begins with "serial number", and
  "Mar 3 Clinic" with "march third". Write such a name as it's said, as in "S N Hearing" or "Mar Three Clinic".
- **Tidy a name before you pass it.** One of only punctuation fits, and nothing is said for it. The initial of
  "Ann A. Smith" may be played as the word "a", so leave out an A.

### Prices
- **Give every price a sign or a code.** Without one, "the fee is 49.99 after insurance" and "your balance is -15.50"
  are plain decimals, and "the fee for this serial number is 49.99" is spelled.
- **Only dollars, pounds and euros are known.** "Price (CHF): 49.99" is said in the caller's currency. Write
  "49.99 francs", which is said as a decimal and a word.
- **Write an amount as "€1,250.50",** with its sign joined to it, commas for thousands, and two places or none.
  "€1.250,50" is spelled, "$15.5" is "dollars fifteen point five", and "$1 250" is one dollar and a quantity.
  A sign that stands apart may go to the wrong number, as it does in "it was 50 EUR 3 times" and "March 4 $  50".
- **Write a credit as "-$15.50" or "-€1,250.00".** "$-15.50" is "dollars minus fifteen point five zero", and after
  a date its sign may go to the year. "Your balance is -1 250.00 EUR" ends in "minus one, two hundred fifty euros".
  "- $15.50" and "$15.50-" have no minus at all.
- **Put a comma after a price if a number is next.** "$15 50 days ago" is "fifteen dollars fifty days ago".
- **Write a rate as "$50/mo", "$50/month" or "$50 per hour",** and record its word, such as "mo". "$50/h" and
  "$50/MONTH" are spelled. So is "50p", for which you can write "£0.50" or "50 pence".

### Serial numbers
- **Put a label straight before each serial,** such as "serial number", "Ser. No.", "S/N", "S.N." or "Model/SN".
  - In "your aid ZN 1550", ZN is a word and 1550 a quantity, so write "your aid, serial ZN 1550".
  - A label that's further off is easily lost, and the serial may then be a quantity or a date. That happens in
    "the serial number of your aid and charger is", after a comma or "9 a.m.", after a verb such as "remains" or
    "has changed to", and in "1550 is your serial number".
  - Put only a space or a colon between the two. The serial of "ending in …1550" is a quantity, and
    "Serial number-1550" has NUMBER spelled.
- **Other labels don't make a serial.** "Order no. 15" is "order no", a full stop and "fifteen". Write
  "order number 15", and use a code field to have its digits spelled.
- **Join a serial's groups by a space or a bare dash.** The 50 of "serial number 12 (50)" or "12 - 50" is "fifty".
  In a message that's all in capitals, use the dash, since "S/N: MAR 05" is a date and "S/N: EUR 1550" is a price.
- **Leave a space after a serial's punctuation.** All that's joined to it is spelled, as in "serial 0012.Thank you",
  "serial 0012's battery" and "serial 0012,-$15.50".
- **Don't put another value where a serial could be.** The date of "this serial number ends 3/4/2027" is spelled,
  and "serial number is -EUR 15" is spelled with no "minus". Write "ends on 3/4/2027" and "-€15".
- **Don't end a sentence with a lone capital, "St.", "Prof.", "Jr." or "Sr." while a label waits for its serial.**
  That full stop is taken for a name's, as in "The serial number for Ann B. Lee is 1550", so the next sentence
  goes on from the label. In "The serial number is on side B. The total is 1550", the total is spelled.

### Lists of serial numbers
- **Begin a list with the plural, "serial numbers".** Two ears under a singular label aren't a list, so
  "Serial number: left 1550, right 15" ends in "fifteen", and a serial such as 03-04-2027 there is a date.
- **Put commas or "and" between the serials.** Each may be marked "left" or "right", as in "Serial numbers ZN 15
  (left) and ZN 50 (right)". Other words may end the list, as "(left aid)" does, so give the next serial its own label.
- **Don't number the list.** A full stop ends it unless "Left:" or "Right:" is next, even that of "1. 1550". Use
  commas or plain lines, or label each serial, as in "1. Serial 1550".
- **Put "on" between "left" and a date.** In "serial numbers 0017 and 0018 left 3/4/2027", the date is spelled as
  one more serial.

### Phone numbers
- **Write one as "555-010-0199", "(555) 010-0199" or "+44 20 7946 0958", with nothing joined to it.** Some groups
  are said as quantities in "555 - 210 - 1550", "(+44 20) 7946 0958", "0171/123 4567" and "555 210 1550x215".
- **Write a short one as "dial 999" or "ext. 1550".** "Call us on 999", "call 116 123" and "Ext: 1550" are quantities.
- **Put "at" between a person and their number.** "Call Jan 06 12 34 56 78" begins with "january sixth".
- **Put a comma between a phone number and a count.** In "call 555 0199 15 aids", the 15 is dialed.
- **In a sentence that has mentioned a serial, a bare 555-010-0199 is spelled as one,** with "dash". Put "at" or "on"
  straight before it, put a word such as "call" between the serial and it, or give it a sentence of its own. A leading
  plus or a group in brackets works too, except after a label, straight after a serial, or next in a list of them.

### Dates and times
- **Write a time as "10:30", and hours as "9:00 to 17:00".** "Call us 9.00-17.00" is heard as a number to dial.
- **Give a version or any other decimal its own sentence.** After a word such as "fee" or "charge", a number with two
  places may be taken for a price, as it is in "Charge your aids and update to 2.15". Such a word doesn't lead
  past ", and", ", but" or ", so", nor to a later line, unless the amount begins the very next.
- **Keep a slash for dates.** "After 1/2 hour" has a date in it, and where the day comes first, so have "on 24/7" and
  "on 4/5 March", which is heard in May. Write "half an hour", "around the clock" and "4 March and 5 March".

### Other numbers and marks
- **Write a range with "to".** "$50 - $60" has only a pause, and "9:00 -17:00" has a "minus".
- **Write large numbers in digits.** The repeat of "between a thousand and fifteen hundred" gives the digits of 1015.
- **Write a weight with "lb".** "Weighs 2.50 pounds" is heard as money.
- **Put a tab between columns, and commas in their thousands.** A space may group thousands, so "Total 2 150.00 EUR"
  is one price. Columns of bare digits, seven or more in all, may be heard as a phone number even with tabs.
- **Leave a space after a hyphen that's a bullet.** "-2 domes" is "minus two domes", and "-EUR 15" is a credit.
- **Write "press the hash key".** A # is "number".

### Clips
- **Don't give two clips the same words.** Punctuation in a name doesn't count, so if "Your aid is ready?" is listed
  first, it's played for the statement too.

## What's proved
The library tidies a message's typography, reads it into items, turns those into a script of words,
and chooses clips for the script. These hold for every message, from the tidied text on.

Two gaps run through all of them, so it isn't proved that a customer hears the value that you wrote.
- **What a message's digits are taken for, and where a value begins and ends,** is only tested. That
  includes whether a hyphen is a minus. A template's field has a kind, which settles all of this unless
  it's a text or a name.
- **The words that say a quantity, price, date or time** are only tested, in a field too.

**Reading.** src/fidelity.stet and src/notation.stet say just what these mean.
- All of the text is read, in order, and nothing is made up. Outside a value or a label such as S/N,
  only spaces, quotes, hyphens and dots can be passed over, and only punctuation can become a pause,
  or a space the pause between two columns.
- A word is kept as it's written, in lower case, unless it's one of a few signs and labels that are
  written out. Whatever is taken for a serial number is exactly the text that stands there.
- Whatever is taken for a quantity, price, date, time or phone number is the one that's written there:
  its digits, any month or currency that's named, and a date's day and month in the caller's order.
  It takes no other word with it, except the p of "£1.50p". The only zeros that go are those that pad,
  as in 03/04 or $5.00, and a comma in an amount only marks its thousands or its cents.

**Saying.**
- Every word that was read is in the script, in order.
- A serial number gets one word for each character, in order, and a phone number gets its plus and each
  of its digits. The digits and the letters A to Z get their own names. The repeat has those same
  words, with its explanations among them.
- The words chosen for a whole number add up to that number. That they reach the script is only tested.
- The repeat adds "that is" and the very digits of each number like fifteen or fifty, in a quantity's
  whole part, an ordinal, a price's units and cents, a date's day and year, and a time. That includes
  15,000. A price that's said as a decimal counts as a quantity. It adds no other words to those.

**Playing.**
- In both versions, the clips say every word of the script, in order, and nothing else.
- A call that fails lists only words that are in the script and have no clip of their own.
- Every clip that's returned is in your list.
- In the repeat, at least a fifth of a second of silence follows each clip.
- Every call of `prepare` comes to an end. No index or sum in the library's own code can go out of range,
  short of a count too large for memory.

**Templates.** These hold when the call succeeds.
- The template is cut into stretches and slots with nothing lost. No brace is left over, and each slot has a field.
- Each stretch, and each text field, is read as that message would be by itself, so "Reading" holds for it.
- A name is read as a text is, except that its words may be spelled for lack of a recording. No other words are.
- Any other field is read as its kind, whatever stands round it, and as the value that was given. A code
  keeps every character but white space, in order. A price keeps its minus, and has the caller's
  currency if it has no sign. A date has the caller's order. "Saying" holds for all of them.
- A spelled word gets each of its letters once and in order, and A to Z get their own names.
- `spelled` has every word that was spelled for lack of a recording, once, and no other. None of them has a
  clip of its own, is in the vocabulary or is a symbol.
- In both versions, the clips say the words of each stretch and slot, in order, and nothing else.
- A field alone says just the words that the repeat has for each of its slots, and an ignored one says none.
- Every clip is in your list. In the repeat and in a field alone, at least a fifth of a second of silence
  follows each.

Every call of `prepare_template` comes to an end too, with its indexes and sums in range. A word that it
reports has no clip of its own.

## What's only tested
These are checked by examples and by generated messages, but aren't proved.
- That tidying the typography drops nothing visible, and how a clip's name is read.
- Which reading is chosen: what some digits are taken for, where a serial number or a value ends, when a
  hyphen or a dot outside one is spoken, and the currency of a price that names none. So a price's
  minus is only tested, and so are an ordinal's ending and whether "no" is short for "number",
  "Ser" for "serial", or "S.N." for both.
- That a label is found after a slash, and that a price per two letters is read as one per month.
- That a pause parts two numbers that stand side by side, or two amounts with a tab between them, and that a
  tab never groups thousands.
- That a price isn't given the caller's currency if the message names another, how far a word such as "fee"
  leads, and that a label keeps its serial past an initial or a title.
- That mentioning a serial doesn't change a marked phone number, and that "left" and "right" don't
  end a list of serials, nor does a full stop before "Left:" or "Right:", under each of the conventions.
- The words for quantities, prices, dates and times, the names of symbols, and each letter's "as in".
  The tests hear values back, and compare them with what was written.
- Finding a number that's written in words, and that an explanation comes just after its number.
- That the repeat is slower than the first version, that the fewest clips are used, and that recording
  the words that were reported, or the vocabulary, is enough.
- For a template: just which values fit their kind, what's taken for a slot, which mistakes are listed and
  in what order, and that only the words that it needs are reported. So are its pauses: those in a code,
  those at a slot's edge, and that a field alone has the repeat's.
- For a name: that a word is spelled whenever it has to be, so that the call goes on, and that it's
  played where a phrase says it. So are a spelled word's pauses, and the order of `spelled`. So is which
  parts of a name are words: one that's taken for a serial, such as "Paris-15", is spelled and isn't listed.
- How long a call takes. test/hosts.sh tries messages and templates of a megabyte, and
  slow/lookahead.sh searches for a message that takes quadratic time.
- That the C caller works.

That the text from C is UTF-8 is checked on every call.
