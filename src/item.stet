// The things that a message is made of, and how each is said.

import ./script { Line, Pause }
import ./spelling

pub type Item = word(Text) | pause(Pause) | serial(Text)

pub fn Item.lines(self) -> List<Line> {
  match self {
    :word(word) => [:say(word)]
    :pause(pause) => [:pause(pause)]
    :serial(serial) => spelling.spell(serial)
  }
}
