// Chooses the recordings that say a list of words. A recording may be of a word or of a phrase.

import ./script { Beat, Pause }
import ./spoken_form

pub type Catalog {
  // What each of the caller's clips says.
  pub readonly phrases: List<List<Beat>>,
  by_first_word: Map<Text, List<Size>>,
}

// A clip is given by its position in the caller's list.
pub type Piece = clip(Size) | pause(Pause) | unrecorded(Text)

pub fn Catalog.new(names: [Text]) -> Catalog {
  phrases = names.map(name => spoken_form.words_of_name(name).map(word => Beat.word(word)))
  var by_first_word = Map<Text, List<Size>>()
  for clip, phrase in phrases {
    if phrase.first() is some(:word(word)) { by_first_word.get_or_insert(word, []).push(clip) }
  }

  Catalog { phrases, by_first_word }
}

// The best way to go on from some beat: its first piece, how many beats that covers, and the cost
// of going from there to the end.
data Choice { piece: Piece, size: Size, cost: Cost }

// Costs are compared field by field, so any number of clips is better than an unrecorded word.
data Cost { unrecorded: Size = 0, clips: Size = 0 }

Cost is Ordered

// Covers the beats with pieces, leaving as few words unrecorded as it can, and then using as few
// clips as it can, since a whole phrase sounds better than its words joined up.
pub fn Catalog.arrange(self, beats: [Beat]) -> List<Piece> {
  // Taking the longest clip each time could strand a word that only a later phrase says, so this
  // works back from the end. `choices[n]` is for the last n + 1 beats.
  var choices = List<Choice>()
  for at in reverse 0..beats.size { choices.push(@choose(beats[at..], choices)) }

  var pieces = List<Piece>(), left = beats.size
  while left > 0 {
    choice = choices[left - 1]
    pieces.push(choice.piece)
    left -= choice.size
  }

  pieces
}

// Chooses how to begin `beats`, given the choices for all of its shorter endings.
fn Catalog.choose(self, beats: [Beat], later: [Choice]) -> Choice {
  require beats.size == later.size + 1

  next = cost_of_last(later.size, later)
  word = match beats[0] {
    :pause(pause) => return Choice { piece: :pause(pause), size: 1, cost: next }
    :word(word) => word
  }

  var best = Choice {
    piece: :unrecorded(word),
    size: 1,
    cost: Cost { ..next, unrecorded: next.unrecorded + 1 },
  }

  candidates = @by_first_word.get(word) else return best
  for clip in candidates {
    phrase = @phrases[clip]
    if not beats.starts_with(phrase) { continue }
    after = cost_of_last(beats.size - phrase.size, later)
    cost = Cost { ..after, clips: after.clips + 1 }
    if cost < best.cost {
      best = Choice { piece: :clip(clip), size: phrase.size, cost }
    }
  }

  best
}

fn cost_of_last(count: Size, choices: [Choice]) -> Cost {
  if count == 0 { Cost {} } else { choices[count - 1].cost }
}
