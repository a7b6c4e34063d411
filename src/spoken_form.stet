// Irons out differences in writing that make none in speech, so that a message and the name of a
// clip agree however each was typed.

import unicode

// Replaces typographic spaces, hyphens and apostrophes by plain ones, and drops what's invisible.
pub fn plain_typography(text: Str) -> Text { without_tabs(plain_but_for_tabs(text)) }

// A text in plain typography, which remembers which of its spaces were tabs. A tab is a space to
// nearly every rule, so it's simplest for the few that care to ask.
pub type Tidied { pub readonly text: Text, pub readonly with_tabs: Text }

pub fn Tidied.new(written: Str) -> Tidied {
  claim result.text == plain_typography(written)

  with_tabs = plain_but_for_tabs(written)
  Tidied { text: without_tabs(with_tabs), with_tabs }
}

pub fn Tidied.trim(self) -> Tidied {
  claim result.text == @text.trim()

  Tidied { text: @text.trim(), with_tabs: @with_tabs.trim() }
}

fn without_tabs(text: Str) -> Text { text.replace("\t", " ") }

fn plain_but_for_tabs(text: Str) -> Text {
  var plain = ""
  for c in text.chars {
    if not unicode.is_default_ignorable(c) { plain.push_char(plain_character(c)) }
  }

  unicode.nfc(plain)
}

fn plain_character(c: Char) -> Char {
  match c {
    '\n' | '\u{2028}' | '\u{2029}' => '\n'
    '\t' => '\t'
    '‐' | '‑' | '‒' | '–' | '−' => '-'
    '‘' | '’' => '\''
    '“' | '”' => '"'
    else => if c.is_space() or unicode.category(c).label == "Zs" { ' ' } else { c }
  }
}

// Returns the words that a clip with this name says.
pub fn words_of_name(name: Str) -> List<Text> {
  plain = unicode.lower(plain_typography(name))
  plain.split_in(between_words).filter(word => not word.is_empty()).map(word => Text(word))
}

const between_words = ascii_set(" \n-.,;:!?")
