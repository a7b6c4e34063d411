// The punctuation that some cue treats differently from other marks that have the same pause.

import ../script { Pause }

// `pause` is what the mark is to a cue that has no rule of its own for it.
pub table Mark        | pause: Pause {
  line_break          | :clause
  // The comma of ", and", ", but" or ", so".
  comma_before_clause | :clause
  // A hyphen that may be the sign of the price after it.
  minus               | :clause
  // The full stop of "Left: 1550. Right: 1551", which ends no more than a semicolon would.
  stop_before_side    | :clause
  // The full stop of "the serial number for Ann B. Lee is 1550".
  stop_in_name        | :sentence
}
