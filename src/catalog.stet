// Chooses the recordings that say a list of words. A recording may be of a word or of a phrase.

import ./script { Beat, Pause }
import ./spoken_form

pub type Catalog {
  // What each of the caller's clips says.
  pub readonly phrases: List<List<Beat>>,
  by_first_word: Map<Text, List<Size>>,
}
  claim every _, clips in @by_first_word {
    every clip in clips { clip < @phrases.size and @phrases[clip].size > 0 }
  }
  claim every clip in 0..@phrases.size { is_indexed(clip, @phrases, @by_first_word) }

spec fn is_indexed(clip: Int, phrases: [List<Beat>], by_first_word: Map<Text, List<Size>>) -> Bool {
  if phrases.get(clip) is some(phrase) and phrase.first() is some(:word(word)) {
    by_first_word.get(word) is some(clips) and any listed in clips { listed == clip }
  } else {
    true
  }
}

// A clip is given by its position in the caller's list.
pub type Piece = clip(Size) | pause(Pause) | unrecorded(Text)

// What a piece stands for.
pub spec fn piece_beats(piece: Piece, phrases: [List<Beat>]) -> [Beat] {
  match piece {
    :clip(clip) => if clip < phrases.size { phrases[clip] } else { [] }
    :pause(pause) => [Beat.pause(pause)]
    :unrecorded(word) => [Beat.word(word)]
  }
}

// Says that a piece doesn't call a word unrecorded if some clip says just that word.
pub spec fn is_fair(piece: Piece, phrases: [List<Beat>]) -> Bool {
  if piece is :unrecorded(word) {
    every phrase in phrases { phrase != [Beat.word(word)] }
  } else {
    true
  }
}

// Says that a piece is a true beginning of `beats`, and covers `size` of them.
spec fn begins(beats: [Beat], piece: Piece, size: Int, phrases: [List<Beat>]) -> Bool {
  1 <= size <= beats.size and piece_beats(piece, phrases) == beats[..size]
}

pub fn phrase_of(name: Str) -> List<Beat> {
  spoken_form.words_of_name(name).map(word => Beat.word(word))
}

pub fn Catalog.new(names: [Text]) -> Catalog {
  claim result.phrases == names.map(name => phrase_of(name))

  phrases = names.map(name => phrase_of(name))
  var by_first_word = Map<Text, List<Size>>()
  for clip, phrase in phrases {
    invariant every done in 0..clip { is_indexed(done, phrases, by_first_word) }

    if phrase.first() is some(:word(word)) { by_first_word.get_or_insert(word, []).push(clip) }
  }

  Catalog { phrases, by_first_word }
}

// The best way to go on from some beat: its first piece, how many beats that covers, and the cost
// of going from there to the end.
data Choice { piece: Piece, size: Size, cost: Cost }

// Costs are compared field by field, so any number of clips is better than an unrecorded word.
data Cost { unrecorded: Size = 0, clips: Size = 0 }

Cost is Ordered

spec fn is_within(cost: Cost, beats: Int) -> Bool { cost.unrecorded + cost.clips <= beats }

// Covers the beats with pieces, leaving as few words unrecorded as it can, and then using as few
// clips as it can, since a whole phrase sounds better than its words joined up.
pub fn Catalog.arrange(self, beats: [Beat]) -> List<Piece> {
  claim every piece in result { is_fair(piece, @phrases) }

  // Nothing is skipped, added or moved.
  claim result.flat_map(piece => piece_beats(piece, @phrases)) == beats
  claim every piece in result {
    if piece is :clip(clip) { clip < @phrases.size }
  }

  // Taking the longest clip each time could strand a word that only a later phrase says, so this
  // works back from the end. `choices[n]` is for the last n + 1 beats.
  var choices = List<Choice>()
  for at in reverse 0..beats.size {
    invariant every choice in choices { is_fair(choice.piece, @phrases) }
    invariant every n in 0..choices.size {
      begins(beats[beats.size - n - 1..], choices[n].piece, choices[n].size, @phrases)
    }

    choices.push(@choose(beats[at..], choices))
  }

  var pieces = List<Piece>(), left = beats.size
  while left > 0 {
    // The pieces so far say exactly the beats that have been passed.
    invariant pieces.flat_map(piece => piece_beats(piece, @phrases)) == beats[..beats.size - left]

    choice = choices[left - 1]
    pieces.push(choice.piece)
    left -= choice.size
  }

  pieces
}

spec fn are_fair_gaps(gaps: [Bool], words: [Text], phrases: [List<Beat>]) -> Bool {
  gaps.size == words.size and every at, word in words {
    if gaps[at] { is_fair(:unrecorded(word), phrases) }
  }
}

// Says for each word of the beats, in order, whether `arrange` leaves it unrecorded.
pub fn Catalog.find_gaps(self, beats: [Beat]) -> List<Bool> {
  claim are_fair_gaps(result, script.words_heard(beats), @phrases)

  pieces = @arrange(beats)
  var gaps = List<Bool>()
  for at, piece in pieces {
    invariant are_fair_gaps(
      gaps,
      script.words_heard(pieces[..at].flat_map(done => piece_beats(done, @phrases))),
      @phrases,
    )

    match piece {
      :clip(clip) => gaps.grow_by(script.count_words(@phrases[clip]), false)
      :pause(_) => {}
      :unrecorded(_) => gaps.push(true)
    }
  }

  gaps
}

// Chooses how to begin `beats`, given the choices for all of its shorter endings.
fn Catalog.choose(self, beats: [Beat], later: [Choice]) -> Choice {
  require beats.size == later.size + 1
  proved require every choice in later { is_within(choice.cost, later.size) }
  claim is_within(result.cost, beats.size)
  claim begins(beats, result.piece, result.size, @phrases)
  claim is_fair(result.piece, @phrases)

  next = cost_of_last(later.size, later)
  word = match beats[0] {
    :pause(pause) => return Choice { piece: :pause(pause), size: 1, cost: next }
    :word(word) => word
  }

  var best = Choice {
    piece: :unrecorded(word),
    size: 1,
    cost: Cost { ..next, unrecorded: next.unrecorded + 1 },
  }

  candidates = @by_first_word.get(word) else return best
  for at, clip in candidates {
    invariant if best.piece is :unrecorded(missing) {
      missing == word
        and best.cost.unrecorded > next.unrecorded
        and every tried in candidates[..at] { @phrases[tried] != [Beat.word(word)] }
    }

    phrase = @phrases[clip]
    if not beats.starts_with(phrase) { continue }
    after = cost_of_last(beats.size - phrase.size, later)
    cost = Cost { ..after, clips: after.clips + 1 }
    if cost < best.cost {
      best = Choice { piece: :clip(clip), size: phrase.size, cost }
    }
  }

  best
}

fn cost_of_last(count: Size, choices: [Choice]) -> Cost {
  require count <= choices.size

  if count == 0 { Cost {} } else { choices[count - 1].cost }
}
