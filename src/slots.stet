// Finds the slots of a template, such as {serial}.

import ./conventions { is_currency_sign }
import ./scanner { Scanner, is_alphanumeric }
import ./spoken_form

// A slot has its name, and a brace that's no part of one has its offset in bytes.
pub type Part = stretch(Text) | slot(Text) | stray_brace(Size)

// How a part is written in `template`.
spec fn written(part: Part, template: [u8]) -> [u8] {
  match part {
    :stretch(text) => text
    :slot(name) => "\{".bytes + name + "}"
    :stray_brace(offset) => if offset < template.size { [template[offset]] } else { [] }
  }
}

// A stretch, which may be empty, stands on each side of every slot and brace.
pub fn split(template: Str) -> List<Part> {
  // Nothing is lost or made up, and no slot is left in a stretch.
  claim result.flat_map(part => written(part, template)) == template.bytes
  claim every part in result {
    if part is :stretch(stretch) {
      every byte in stretch.bytes { byte is not '{' | '}' }
    }
  }

  var text = Scanner.verbatim(template), parts = List<Part>()
  loop {
    invariant parts.flat_map(part => written(part, template)) + text.rest == template.bytes

    parts.push(:stretch(text.run(c => c is not '{' | '}')))
    offset = template.size - text.rest.size
    if text.attempt(read_slot) is some(name) {
      parts.push(:slot(name))
    } else if text.skip("\{") or text.skip("}") {
      parts.push(:stray_brace(offset))
    } else {
      return parts
    }
  }
}

fn read_slot(edit text: Scanner) -> Text? {
  claim if result is some(found) { old text.rest == "\{".bytes + found + "}" + text.rest }

  if not text.skip("\{") { return none }
  name = text.run(c => c is 'a'..='z' | '0'..='9' | '_')
  if not name.is_empty() and text.skip("}") { name } else { none }
}

// Returns whether the slot at this position has a character beside it that belongs with its value,
// as in "{day}th". Each would be read by itself, and so be misheard.
pub fn is_touched(parts: [Part], at: Size) -> Bool {
  is_joining(plain_text(parts.get(at - 1)).char_list().last())
    or is_joining(plain_text(parts.get(at + 1)).char_list().first())
}

fn plain_text(part: Part?) -> Text {
  if part is some(:stretch(text)) { spoken_form.plain_typography(text) } else { "" }
}

fn is_joining(neighbor: Char?) -> Bool {
  neighbor is some(c) and (is_alphanumeric(c) or c == '-' or is_currency_sign(c))
}
