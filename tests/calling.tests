// Helpers that call the library as the C program does, and show what it would play.

import ../phone_prompts { Unrecorded, prepare, prepare_template }
import ../src/conventions { Conventions }
import ../src/fields { Field }
import ../src/listening { america }
import ../src/pacing { Step }

// Returns the words that a message needs besides `clips`.
pub fn unrecorded(message: Str, clips: [Text], conventions: Conventions = america) -> List<Text> {
  _ = prepare(message, clips, conventions) catch e { return e.words }
  []
}

// The same for a template. It fails if that has mistakes.
pub fn unrecorded_in_template(
  template: Str,
  given: [Field],
  clips: [Text],
  conventions: Conventions = america,
) -> List<Text> {
  _ = prepare_template(template, given, clips, conventions) catch Unrecorded(e) { return e.words }
  []
}

// Gives the name of each clip, and a | for each pause of `shown_ms`.
pub fn played(steps: [Step], clips: [Text], shown_ms: Int? = none) -> List<Text> {
  steps.filter_map(step => match step {
    :clip(clip) => clips[clip]
    :pause_ms(ms) => if ms == shown_ms { Text("|") } else { none }
  })
}

// Each is one line, which has a capital for a letter's name. A | is a pause as long as a space in a
// serial gives in the first version.
pub data Heard { first: Text, repeat: Text, alone: List<Text>, spelled: List<Text> = [] }

pub fn Heard.without_pauses(self) -> Text { @first.replace(" |", "") }

pub fn hear(
  template: Str,
  given: [Field],
  clips: [Text],
  conventions: Conventions = america,
) -> Heard {
  prompts = prepare_template(template, given, clips, conventions)
  Heard {
    first: as_line(prompts.first, clips),
    repeat: as_line(prompts.repeat, clips),
    alone: prompts.fields.map(steps => as_line(steps, clips)),
    spelled: prompts.spelled,
  }
}

fn as_line(steps: [Step], clips: [Text]) -> Text {
  played(steps, clips, 350).map(clip => as_shown(clip)).join(" ").trim_suffix(" |")
}

fn as_shown(clip: Str) -> Text {
  if clip.strip_prefix("letter_") is some(letter) { letter.upper_ascii() } else { Text(clip) }
}
