// Finds the slots of a template, such as {serial}.

import ./scanner { Scanner, is_alphanumeric }
import ./spoken_form

// A slot has its name, and a brace that's no part of one has its offset in bytes.
pub type Part = stretch(Text) | slot(Text) | stray_brace(Size)

// A stretch, which may be empty, stands on each side of every slot and brace.
pub fn split(template: Str) -> List<Part> {
  var text = Scanner(template), parts = List<Part>()
  loop {
    parts.push(:stretch(text.run(c => c is not '{' | '}')))
    offset = template.size - text.rest.size
    if text.attempt(read_slot) is some(name) {
      parts.push(:slot(name))
    } else if text.skip("\{") or text.skip("}") {
      parts.push(:stray_brace(offset))
    } else {
      return parts
    }
  }
}

fn read_slot(edit text: Scanner) -> Text? {
  if not text.skip("\{") { return none }
  name = text.run(c => c is 'a'..='z' | '0'..='9' | '_')
  if not name.is_empty() and text.skip("}") { name } else { none }
}

// Returns whether the slot at this position has a character beside it that belongs with its value,
// as in "{day}th". Each would be read by itself, and so be misheard.
pub fn is_touched(parts: [Part], at: Size) -> Bool {
  is_joining(plain_text(parts.get(at - 1)).char_list().last())
    or is_joining(plain_text(parts.get(at + 1)).char_list().first())
}

fn plain_text(part: Part?) -> Text {
  if part is some(:stretch(text)) { spoken_form.plain_typography(text) } else { "" }
}

fn is_joining(neighbor: Char?) -> Bool {
  neighbor is some(c) and (is_alphanumeric(c) or c is '-' | '$' | '£' | '€')
}
