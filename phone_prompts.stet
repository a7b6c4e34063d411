// Turns a support message into the recorded clips and pauses that say it over the phone.

import ./src/catalog { Catalog, Piece }
import ./src/conventions { Conventions }
import ./src/message as reader
import ./src/pacing { Step }
import ./src/script
import ./src/vocabulary as own

pub data Prompts {
  // What to play first.
  first: List<Step>,
  // What to play when the customer asks to hear it again. It's slower, and spells out the numbers
  // and letters that are easily confused.
  repeat: List<Step>,
}

// The words that need a recording before the message can be played, each listed once.
pub data Unrecorded { words: List<Text> }

// Returns the steps that say `message`. Each of `clips` is the name of a recording, which is the
// word or the phrase that it says. It fails if either version needs a word that no clip supplies.
export fn prepare(message: Str, clips: [Text], conventions: Conventions) -> Prompts
    fails Unrecorded {
  lines = reader.read_items(message, conventions).flat_map(item => item.lines())
  catalog = Catalog(clips)
  first = catalog.arrange(script.beats(lines, :first))
  repeat = catalog.arrange(script.beats(lines, :repeat))

  words = unrecorded_words(first + repeat)
  if not words.is_empty() { fail Unrecorded { words } }
  Prompts { first: pacing.steps(first, :first), repeat: pacing.steps(repeat, :repeat) }
}

// Returns the words that the library may add to a message's own, for numbers, dates, prices and
// spelling. Record these once, and only a message's own words can be missing.
export fn vocabulary() -> List<Text> { own.words() }

fn unrecorded_words(pieces: [Piece]) -> List<Text> {
  var words = Set<Text>()
  for piece in pieces {
    if piece is :unrecorded(word) { words.add(word) }
  }

  words.keys()
}
