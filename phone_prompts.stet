// Turns a support message into the recorded clips and pauses that say it over the phone.

// A panic would cost the customer their update, so each index and sum has to be proved safe.
must only panic explicitly

import ./src/catalog { Catalog, Piece }
import ./src/conventions { Conventions }
import ./src/fields { Field }
import ./src/item
import ./src/message as reader
import ./src/names
import ./src/pacing { Step }
import ./src/script { Beat, Line }
import ./src/template { Mistakes, fill }
import ./src/vocabulary as own

pub data Prompts {
  // What to play first.
  first: List<Step>,
  // What to play when the customer asks to hear it again. It's slower, and spells out the numbers
  // and letters that are easily confused.
  repeat: List<Step>,
}

pub data TemplatePrompts {
  first: List<Step>,
  repeat: List<Step>,
  // For each of the caller's fields, in order, what to play when the customer asks for it alone.
  // One that no slot names has no steps.
  fields: List<List<Step>>,
  // The words of names that were spelled for lack of a recording, each once, in the order first
  // heard.
  spelled: List<Text>,
}

// The words that need a recording before the message can be played, each listed once.
pub data Unrecorded { words: List<Text> }

// Returns the steps that say `message`. Each of `clips` is the name of a recording, which is the
// word or the phrase that it says. It fails if either version needs a word that no clip supplies.
export fn prepare(message: Str, clips: [Text], conventions: Conventions) -> Prompts
    fails Unrecorded {
  // The clips say every word of the message's script, in order, and nothing else.
  spec phrases = clips.map(name => catalog.phrase_of(name))

  claim if succeeds {
    words_played(result.first, phrases)
      == script.words_said(script_of(message, conventions), :first)
  }

  claim if succeeds {
    words_played(result.repeat, phrases)
      == script.words_said(script_of(message, conventions), :repeat)
  }

  claim if succeeds { pacing.is_unhurried(result.repeat) }

  // The caller can index its list with any clip that it's given.
  claim if succeeds {
    every step in result.first + result.repeat {
      if step is :clip(clip) { clip < clips.size }
    }
  }

  // It only fails for words that have no clip of their own.
  claim if fails Unrecorded { words: missing } {
    not missing.is_empty() and every word in missing { catalog.is_fair(:unrecorded(word), phrases) }
  }

  // And only for words that it needs.
  claim if fails Unrecorded { words: missing } {
    every word in missing {
      script.words_said(script_of(message, conventions), :first).has(word)
        or script.words_said(script_of(message, conventions), :repeat).has(word)
    }
  }

  // No message holds the line forever.
  claim terminates

  lines = script_of(message, conventions)
  recorded = Catalog(clips)
  first = recorded.arrange(script.beats(lines, :first))
  repeat = recorded.arrange(script.beats(lines, :repeat))

  words = unrecorded_words(first + repeat)
  proof unrecorded_are_beats(first, phrases)
  proof unrecorded_are_beats(repeat, phrases)
  if not words.is_empty() { fail Unrecorded { words } }
  proof clips_say_the_beats(first, phrases)
  proof clips_say_the_beats(repeat, phrases)
  Prompts { first: pacing.steps(first, :first), repeat: pacing.steps(repeat, :repeat) }
}

// Returns the steps that say `template`, with each slot such as {serial} filled by the field of
// that name. It fails with any mistakes in those, and then if any steps need a word that no clip
// supplies. A name's own words are spelled instead.
export fn prepare_template(
  template: Str,
  fields: [Field],
  clips: [Text],
  conventions: Conventions,
) -> TemplatePrompts fails Mistakes | Unrecorded {
  // The clips say the words of each stretch and slot, in order, and nothing else.
  spec phrases = clips.map(name => catalog.phrase_of(name))

  claim if succeeds {
    words_played(result.first, phrases)
      == fill(template, fields, Catalog(clips), conventions).parts
        .flat_map(items => item.words_of(items, :first))
  }

  claim if succeeds {
    words_played(result.repeat, phrases)
      == fill(template, fields, Catalog(clips), conventions).parts
        .flat_map(items => item.words_of(items, :repeat))
  }

  // A field alone has just the words that the repeat has for it.
  claim if succeeds {
    result.fields.size == fields.size
      and every at, items in fill(template, fields, Catalog(clips), conventions).fields {
        words_played(result.fields[at], phrases) == item.words_of(items, :repeat)
      }
  }

  // The list has every word that's spelled, once, and no other.
  claim if succeeds {
    every items in fill(template, fields, Catalog(clips), conventions).parts {
      every item in items {
        if item is :spelled(word) { result.spelled.has(word) }
      }
    }
  }

  claim if succeeds {
    every word in result.spelled {
      result.spelled.count(other => other == word) == 1
        and fill(template, fields, Catalog(clips), conventions).parts
          .any(items => items.has(:spelled(word)))
    }
  }

  // Nobody is asked to record a word twice, and no symbol or word of the vocabulary is spelled.
  claim if succeeds {
    every word in result.spelled { names.may_be_listed(word, phrases) }
  }

  claim if succeeds {
    pacing.is_unhurried(result.repeat)
      and every steps in result.fields { pacing.is_unhurried(steps) }
  }

  claim if succeeds {
    has_only_clips_below(result.first + result.repeat, clips.size)
      and every steps in result.fields { has_only_clips_below(steps, clips.size) }
  }

  claim if fails Unrecorded { words: missing } {
    not missing.is_empty() and every word in missing { catalog.is_fair(:unrecorded(word), phrases) }
  }

  claim terminates

  recorded = Catalog(clips)
  filled = fill(template, fields, recorded, conventions)
  lines = item.script_of_parts(filled.parts)
  first = recorded.arrange(script.beats(lines, :first))
  repeat = recorded.arrange(script.beats(lines, :repeat))
  alone = filled.fields.map(items => recorded.arrange(script.beats(item.script_of(items), :repeat)))

  words = unrecorded_words(first + repeat + alone.flat_map(pieces => pieces))
  if not words.is_empty() { fail Unrecorded { words } }
  proof clips_say_the_beats(first, phrases)
  proof clips_say_the_beats(repeat, phrases)
  proof each_says_its_beats(alone, phrases)
  TemplatePrompts {
    first: pacing.steps(first, :first),
    repeat: pacing.steps(repeat, :repeat),
    fields: alone.map(pieces => pacing.steps(pieces, :repeat)),
    spelled: names.spelled_words(filled.parts),
  }
}

// Returns the words that the library may add to a message's own, for numbers, dates, prices and
// spelling. Record these once, and only a message's own words can be missing.
export fn vocabulary() -> List<Text> { own.words() }

fn script_of(message: Str, conventions: Conventions) -> List<Line> {
  // This joins the claims of `read_items` and `item.script_of` to those of `prepare`.
  claim result == item.script_of(reader.read_items(message, conventions))

  item.script_of(reader.read_items(message, conventions))
}

spec fn has_only_clips_below(steps: [Step], count: Int) -> Bool {
  every step in steps {
    if step is :clip(clip) { clip < count }
  }
}

// The words that a listener hears, given what each clip says.
spec fn words_played(steps: [Step], phrases: [List<Beat>]) -> [Text] {
  words_of_clips(pacing.clips_played(steps), phrases)
}

spec fn words_of_clips(clips: [Size], phrases: [List<Beat>]) -> [Text] {
  clips.flat_map(clip => words_of_clip(clip, phrases))
}

spec fn words_of_clip(clip: Int, phrases: [List<Beat>]) -> [Text] {
  if 0 <= clip < phrases.size { script.words_heard(phrases[clip]) } else { [] }
}

proof fn clips_say_the_beats(pieces: [Piece], phrases: [List<Beat>]) {
  require every piece in pieces { piece is not :unrecorded(_) }
  claim words_of_clips(pacing.clips_chosen(pieces), phrases)
    == script.words_heard(pieces.flat_map(piece => catalog.piece_beats(piece, phrases)))

  if not pieces.is_empty() { clips_say_the_beats(pieces[..pieces.size - 1], phrases) }
}

proof fn each_says_its_beats(lists: [List<Piece>], phrases: [List<Beat>]) {
  require every piece in lists.flat_map(pieces => pieces) { piece is not :unrecorded(_) }
  claim every pieces in lists { not pieces.any(piece => piece is :unrecorded(_)) }
  claim every pieces in lists {
    words_of_clips(pacing.clips_chosen(pieces), phrases)
      == script.words_heard(pieces.flat_map(piece => catalog.piece_beats(piece, phrases)))
  }

  if lists.last() is some(last) {
    each_says_its_beats(lists[..lists.size - 1], phrases)
    clips_say_the_beats(last, phrases)
  }
}

proof fn unrecorded_are_beats(pieces: [Piece], phrases: [List<Beat>]) {
  claim every piece in pieces {
    if piece is :unrecorded(word) {
      script.words_heard(pieces.flat_map(other => catalog.piece_beats(other, phrases))).has(word)
    }
  }

  if not pieces.is_empty() { unrecorded_are_beats(pieces[..pieces.size - 1], phrases) }
}

fn unrecorded_words(pieces: [Piece]) -> List<Text> {
  claim every piece in pieces {
    if piece is :unrecorded(word) { result.has(word) }
  }

  claim every word in result { pieces.has(:unrecorded(word)) }

  var words = Set<Text>()
  for at, piece in pieces {
    invariant every done in pieces[..at] {
      if done is :unrecorded(word) { words.has(word) }
    }

    invariant every word in words { pieces.has(:unrecorded(word)) }

    if piece is :unrecorded(word) { words.add(word) }
  }

  words.keys()
}
