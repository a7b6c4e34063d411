// Helpers that give what a listener hears as one line, with a comma for each run of pauses.

import ./message
import ./script { Line, Version }

pub fn transcript(lines: [Line], version: Version) -> Text {
  var heard = "", is_paused = false
  for beat in script.beats(lines, version) {
    if beat is :word(word) {
      if not heard.is_empty() {
        heard.add(if is_paused { ", " } else { " " })
      }

      heard.add(word)
    }

    is_paused = beat is :pause(_)
  }

  heard
}

fn lines_of(text: Str) -> List<Line> { message.read_items(text).flat_map(item => item.lines()) }

pub fn heard(text: Str) -> Text { transcript(lines_of(text), :first) }
pub fn repeated(text: Str) -> Text { transcript(lines_of(text), :repeat) }
