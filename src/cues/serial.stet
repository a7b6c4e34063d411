// What a label such as "serial number" says about the digits that come later in its sentence.

import ../item { Item }
import ./listing { Listing }
import ./mark { Mark }
import ./roles { is_enclosing_mark, is_label, is_side, role }
import ./stage { Stage }
import ./waiting { Waiting }

pub type SerialCue {
  pub readonly stage: Stage = :absent,
  pub readonly listing: Listing = :singular,
  pub readonly waiting: Waiting = Waiting(),
  // No prose has come since the label or the last serial number that it led to. This outlasts the
  // stage in one that's written like "(800) 555-0199".
  pub readonly is_among_serials: Bool = false,
  // A labeled serial came last, apart from its side and the marks round it.
  pub readonly is_just_after_serial: Bool = false,
}

pub fn SerialCue.new() -> SerialCue { SerialCue {} }

pub fn SerialCue.is_expected(self) -> Bool { @stage.expects_serial() }

pub fn SerialCue.is_in_labeled_list(self) -> Bool {
  @listing is :labeled(_) and (@is_expected() or @is_among_serials)
}

pub fn SerialCue.after(take self, item: Item, previous: Item) -> SerialCue {
  // A list goes on as it would without the # or the brackets round its serials.
  is_decoration = @is_expected() and @listing.is_decoration(item, previous)
  stage = if is_decoration { @stage } else { @stage.after(item, previous, @listing.is_plural()) }
  is_among_serials = if is_decoration { @is_among_serials } else { @is_among_after(item, stage) }
  SerialCue {
    stage,
    listing: @listing.after(item, previous, @stage),
    waiting: @waiting.after(item, @stage),
    is_among_serials,
    is_just_after_serial: if item is :serial(_) {
      is_among_serials
    } else {
      @is_just_after_serial and (is_enclosing_mark(item) or is_side(item))
    },
  }
}

// `new_stage` is the one after the item.
fn SerialCue.is_among_after(self, item: Item, new_stage: Stage) -> Bool {
  match item {
    _ if is_label(item) => true
    :serial(_) if @is_expected() => true
    :serial(_) | :number(_) | :date(_) | :pause(:group) | :word("plus") => @is_among_serials
    else => @is_among_serials
      and (new_stage is :next or (@listing.is_plural() and role(item) is :divider))
  }
}

// A list's side leaves the stage as it was, so that the list goes on as it would without it.
pub fn SerialCue.after_side(take self) -> SerialCue {
  SerialCue {
    ..self,
    listing: @listing.after_side(),
    is_just_after_serial: @is_just_after_serial or @stage is :just_given,  // As in "0017 - left".
  }
}

pub fn SerialCue.after_mark(take self, mark: Mark, previous: Item) -> SerialCue {
  if mark is not :stop_in_name { return @after(:pause(mark.pause), previous) }
  SerialCue {
    stage: @waiting.stage_past_name(),
    listing: @listing.after_stop_in_name(),
    waiting: Waiting.after_stop_in_name(),
  }
}
