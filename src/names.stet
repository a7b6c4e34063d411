// Spells the words of a name that have no recording, as an agent who couldn't pronounce them would.

import unicode
import ./catalog { Catalog }
import ./item { Item }
import ./script { Beat }
import ./vocabulary

const own_words = Set.of(vocabulary.words())

// Says that `said` is `written`, except that words with no clip of their own may be spelled.
pub spec fn is_said_as_name(written: [Item], said: [Item], phrases: [List<Beat>]) -> Bool {
  said.size == written.size and every at, item in said {
    item == written[at]
      or (item is :spelled(word) and written[at] == :word(word) and may_be_listed(word, phrases))
  }
}

pub spec fn spells_only_unrecorded(items: [Item], phrases: [List<Beat>]) -> Bool {
  every item in items {
    if item is :spelled(word) { may_be_listed(word, phrases) }
  }
}

pub spec fn may_be_listed(word: Text, phrases: [List<Beat>]) -> Bool {
  catalog.is_fair(:unrecorded(word), phrases)
    and not own_words.has(word)
    and word.char_list().any(c => unicode.is_letter(c))
}

// Decides for every slot and version at once, so that they all have the same words. It goes by the
// name's repeat alone, where a phrase can take in no neighbor and is cut by each explanation. So
// whatever can be played there can be played everywhere.
pub fn spell_unrecorded(items: [Item], recorded: Catalog) -> List<Item> {
  claim is_said_as_name(items, result, recorded.phrases)

  gaps = recorded.find_gaps(script.beats(item.script_of(items), :repeat))
  var said = List<Item>(), words_passed = 0
  for at, item in items {
    invariant words_passed == item.words_of(items[..at], :repeat).size
    invariant is_said_as_name(items[..at], said, recorded.phrases)

    proof word_is_in_place(items, at)
    if item is :word(word) and gaps[words_passed] and can_be_spelled(word) {
      said.push(:spelled(word))
    } else {
      said.push(item)
    }

    words_passed += script.count_words(script.beats(item.lines(), :repeat))
  }

  said
}

proof fn word_is_in_place(items: [Item], at: Size) {
  require at < items.size
  claim if items[at] is :word(word) {
    item.words_of(items, :repeat).get(item.words_of(items[..at], :repeat).size) == word
  }

  prove items == items[..at] + [items[at]] + items[at + 1..]
}

// Lists each word once, in the order that it's first heard.
pub fn spelled_words(parts: [List<Item>]) -> List<Text> {
  claim every items in parts {
    every item in items {
      if item is :spelled(word) { result.has(word) }
    }
  }

  claim every word in result { parts.any(items => items.has(:spelled(word))) }
  claim every word in result { result.count(other => other == word) == 1 }

  var words = Set<Text>()
  for part, items in parts {
    invariant every done in parts[..part] { are_listed(done, words) }

    for item in items {
      if item is :spelled(word) { words.add(word) }
    }
  }

  words.keys()
}

spec fn are_listed(items: [Item], words: Set<Text>) -> Bool {
  every item in items {
    if item is :spelled(word) { words.has(word) }
  }
}

// A symbol is a word too, but has no letters.
fn can_be_spelled(word: Str) -> Bool {
  word.char_list().any(unicode.is_letter) and not own_words.has(word)
}
