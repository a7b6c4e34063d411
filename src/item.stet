// The things that a message is made of, and how each is said.

import ./script { Line, Pause }

pub type Item = word(Text) | pause(Pause)

pub fn Item.lines(self) -> List<Line> {
  match self {
    :word(word) => [:say(word)]
    :pause(pause) => [:pause(pause)]
  }
}
