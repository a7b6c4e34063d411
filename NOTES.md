# Notes

## Open questions
SPEC.md leaves these open. Each has the answer that the library gives today.

- **Is 03/04/2027 in March or April, and which currency is "costs 49.99" in?** A message can't say,
  so the caller does, on every call.
- **Should a message with an unrecorded word be played at all?** No. The call fails and lists every
  such word, even if only the repeat needs it, so that no caller can play a message with a hole in it.
- **Is the dash in a serial number a character?** Yes, and it's spoken. Upper and lower case sound alike.
- **Which numbers are "like fifteen and fifty"?** Any that's said with thirteen to nineteen or thirty
  to ninety in it, such as 115, 52 and the 30th. Twelve and twenty aren't.
- **Which letters are easily confused?** All of them, since on a phone each sounds like some other.

## Rules that must always hold
1. I hear every character of my serial number once and in order, with its leading zeros.
2. In the repeat, a number like fifteen or fifty is also given digit by digit.
3. No word is left out of what I hear. If one has no recording, the support line is told which.
4. The price, date or phone number that I hear is the one that was written.
5. The repeat tells me all that the first version did, in the same order, and more slowly.
6. No message brings the support line down.
