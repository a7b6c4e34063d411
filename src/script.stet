// What's to be said, before any recording is chosen. One script gives both versions of a message,
// so the repeat can add to the first version but can't differ from it.

// The pauses, from shortest to longest, with their milliseconds in each version. Two that sound
// alike are still read differently. A `column` stands for a tab, which every cue ignores, but a
// `group` may be a bracket. And a `colon` may lead to a serial, where a `clause` ends the way to
// one.
pub table Pause | first_ms: Int | repeat_ms: Int {
  character     | 150           | 400
  group         | 350           | 700
  column        | 350           | 700
  colon         | 450           | 900
  clause        | 450           | 900
  sentence      | 800           | 1500
}

claim every pause: Pause { 0 < pause.first_ms < pause.repeat_ms }

// An `aside` explains what was just said, as "that is one five" does, and is only in the repeat.
pub type Line = say(Text) | pause(Pause) | aside(List<Text>)

pub type Version = first | repeat

// One thing that a listener hears.
pub type Beat = word(Text) | pause(Pause)

// The words of a script in one version. Only the repeat has the asides' words among the others.
pub spec fn words_said(lines: [Line], version: Version) -> [Text] {
  lines.flat_map(line => line_words(line, version))
}

pub spec fn line_words(line: Line, version: Version) -> [Text] {
  match line {
    :say(word) => [word]
    :aside(words) if version is :repeat => words
    else => []
  }
}

// The words that only the repeat has.
pub spec fn aside_words(lines: [Line]) -> [Text] {
  lines.flat_map(line => if line is :aside(words) { words } else { [] })
}

pub spec fn words_heard(heard: [Beat]) -> [Text] {
  heard.flat_map(beat => if beat is :word(word) { [word] } else { [] })
}

pub fn count_words(heard: [Beat]) -> Size {
  claim result == words_heard(heard).size

  heard.count(beat => beat is :word(_))
}

pub fn beats(lines: [Line], version: Version) -> List<Beat> {
  claim words_heard(result) == words_said(lines, version)

  lines.flat_map(line => line_beats(line, version))
}

fn line_beats(line: Line, version: Version) -> List<Beat> {
  claim words_heard(result) == line_words(line, version)

  match line {
    :say(word) => [:word(word)]
    :pause(pause) => [:pause(pause)]
    :aside(words) if version is :repeat => {
      [Beat.pause(:character)] + words.map(word => Beat.word(word)) + [Beat.pause(:group)]
    }
    :aside(_) => []
  }
}
