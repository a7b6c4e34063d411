// Turns pieces into the steps that the support line plays, with each pause at its length.

import ./catalog { Piece }
import ./script { Version }

// Play the clip at this position in your list of clips, or be silent for this many milliseconds.
pub type Step = clip(Size) | pause_ms(Int)

// A recording can't be slowed down, so the repeat leaves at least this long after each.
const repeat_gap_ms = 200

pub spec fn clips_played(played: [Step]) -> [Size] {
  played.flat_map(step => if step is :clip(clip) { [clip] } else { [] })
}

pub spec fn clips_chosen(pieces: [Piece]) -> [Size] {
  pieces.flat_map(piece => if piece is :clip(clip) { [clip] } else { [] })
}

// Says that at least a fifth of a second of silence follows each clip.
pub spec fn is_unhurried(played: [Step]) -> Bool {
  every at, step in played {
    if step is :clip(_) { played.get(at + 1) is some(:pause_ms(ms)) and ms >= 200 }
  }
}

// Pauses that meet become one, as long as the longest of them. None comes before the first clip.
pub fn steps(pieces: [Piece], version: Version) -> List<Step> {
  proved require not pieces.any(piece => piece is :unrecorded(_))
  claim clips_played(result) == clips_chosen(pieces)
  claim every step in result {
    if step is :clip(clip) { pieces.has(:clip(clip)) }
  }

  claim if version is :repeat { is_unhurried(result) }

  var played = List<Step>(), silence_ms = 0
  for piece in pieces {
    if piece is :pause(pause) and not played.is_empty() {
      silence_ms = max(silence_ms, if version is :first { pause.first_ms } else { pause.repeat_ms })
    } else if piece is :clip(clip) {
      if silence_ms > 0 { played.push(:pause_ms(silence_ms)) }
      played.push(:clip(clip))
      silence_ms = if version is :first { 0 } else { repeat_gap_ms }
    }
  }

  if silence_ms > 0 { played.push(:pause_ms(silence_ms)) }
  played
}
