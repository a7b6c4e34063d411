// Spells the words of a name that have no recording, as an agent who couldn't pronounce them would.

import unicode
import ./catalog { Catalog }
import ./item { Item }
import ./script
import ./vocabulary

// Decides for every slot and version at once, so that they all have the same words. It goes by the
// name's repeat alone, where a phrase can take in no neighbor and is cut by each explanation. So
// whatever can be played there can be played everywhere.
pub fn spell_unrecorded(items: [Item], recorded: Catalog) -> List<Item> {
  gaps = recorded.find_gaps(script.beats(item.script_of(items), :repeat))
  var said = List<Item>(), words_passed = 0
  for item in items {
    if item is :word(word) and gaps[words_passed] and can_be_spelled(word) {
      said.push(:spelled(word))
    } else {
      said.push(item)
    }

    words_passed += script.count_words(script.beats(item.lines(), :repeat))
  }

  said
}

// Lists each word once, in the order that it's first heard.
pub fn spelled_words(parts: [List<Item>]) -> List<Text> {
  var words = Set<Text>()
  for items in parts {
    for item in items {
      if item is :spelled(word) { words.add(word) }
    }
  }

  words.keys()
}

const own_words = Set.of(vocabulary.words())

// A symbol is a word too, but has no letters.
fn can_be_spelled(word: Str) -> Bool {
  word.char_list().any(unicode.is_letter) and not own_words.has(word)
}
