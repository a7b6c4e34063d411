// What the sentence so far says about the digits that come next. Each cue is in cues/, and none
// depends on another.

import ./cues/amount { AmountCue }
import ./cues/money { MoneyCue }
import ./cues/phoning { PhoningCue }
import ./cues/serial { SerialCue }
import ./item { Item }
import ./setting { Setting }

// A full stop resets all but the setting.
pub type Context {
  pub readonly setting: Setting,
  pub readonly serial: SerialCue = SerialCue(),
  pub readonly phoning: PhoningCue = PhoningCue {},
  pub readonly money: MoneyCue = :nowhere,
  pub readonly amount: AmountCue = AmountCue {},
  pub readonly previous: Item = :pause(:sentence),
}

pub fn Context.new(setting: Setting) -> Context { Context { setting } }

pub fn Context.hear(edit self, item: Item) {
  match item {
    :pause(:column) => {}  // To every cue, a tab is just a space.
    :pause(:sentence) => self = Context(@setting)
    else => {
      @serial = @serial.after(item, @previous)
      @phoning = @phoning.after(item)
      @money = @money.after(item)
      @amount = @amount.after(item, @previous)
      @previous = item
    }
  }
}

// The full stop of a name ends the sentence for every cue but the label's.
pub fn Context.hear_stop_in_name(edit self) {
  self = Context {
    setting: @setting,
    serial: @serial.after_stop_in_name(),
    phoning: @phoning.after_stop_in_name(),
  }
}

// A side leaves every cue as it was, so that the list goes on as it would without it.
pub fn Context.hear_side(edit self, word: Str) {
  @previous = :word(word)
  @serial = @serial.after_side()
}

// A word such as "fee" only leads to the very start of the next line.
pub fn Context.begin_line(edit self) {
  if @money is :rest_of_line { @money = :next_item }
}

pub fn Context.begin_clause(edit self) { @money = :nowhere }

// Returns the context for what follows a dash that's next, and may be a part of it.
pub fn Context.past_dash(self) -> Context {
  var later = copy self
  later.hear(:pause(:clause))
  later.money = @money
  later
}

// Returns whether a few digits here would be dialed. "Call 911" is, and "call 15 minutes early"
// isn't.
pub fn Context.expects_short_phone(self, digits: Int) -> Bool {
  @previous is :word("extension" | "ext") or (digits >= 3 and @previous is :word("call" | "dial"))
}

pub fn Context.expects_date(self) -> Bool {
  @previous
      is :word("on" | "by" | "due" | "until" | "before" | "after" | "since" | "from" | "dated")
    or (@previous is :word(word) and is_weekday(word))
}

pub fn is_weekday(word: Str) -> Bool {
  word is "monday" | "tuesday" | "wednesday" | "thursday" | "friday" | "saturday" | "sunday"
}

pub fn Context.expects_price(self) -> Bool { @money.expects_price(@previous) }
