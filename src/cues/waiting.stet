// Whether a label would still wait for its serial number if the last item were part of a name, as
// the B of "the serial number for Ann B. Lee is 1550" is. Only the full stop after it shows that.

import ../item { Item }
import ./roles { is_label }
import ./stage { Stage }

pub type Waiting {
  stage_before_last: Stage = :absent,
  // No serial has come since the label, apart from lone capitals, which may be initials.
  lacks_serial: Bool = false,
}

pub fn Waiting.new() -> Waiting { Waiting {} }

// `stage` is the one before the item.
pub fn Waiting.after(self, item: Item, stage: Stage) -> Waiting {
  is_serial = item is :serial(serial) and serial.bytes is not ['A'..='Z']
  Waiting {
    stage_before_last: stage,
    lacks_serial: is_label(item) or (@lacks_serial and not is_serial),
  }
}

pub fn Waiting.after_stop_in_name() -> Waiting { Waiting { lacks_serial: true } }

// The stage that follows the name's full stop. It's `absent` if no label would wait.
pub fn Waiting.stage_past_name(self) -> Stage {
  match @stage_before_last {
    :next | :awaited | :interrupted => :awaited
    :mentioned if @lacks_serial => :mentioned
    else => :absent
  }
}
