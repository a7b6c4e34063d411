// What the sentence so far says about the digits that come next. Each cue is in cues/, and none
// depends on another.

import ./cues/amount { AmountCue }
import ./cues/mark { Mark }
import ./cues/money { MoneyCue }
import ./cues/phoning { PhoningCue }
import ./cues/serial { SerialCue }
import ./item { Item }
import ./setting { Setting }

// A full stop resets all but the setting.
pub type Context {
  pub readonly setting: Setting,
  pub readonly serial: SerialCue = SerialCue(),
  pub readonly phoning: PhoningCue = PhoningCue {},
  pub readonly money: MoneyCue = :nowhere,
  pub readonly amount: AmountCue = AmountCue {},
  pub readonly previous: Item = :pause(:sentence),
}

pub fn Context.new(setting: Setting) -> Context { Context { setting } }

pub fn Context.hear(edit self, item: Item) {
  match item {
    :pause(:column) => {}  // To every cue, a tab is just a space.
    :pause(:sentence) => self = Context(@setting)
    else => {
      @serial = @serial.after(item, @previous)
      @phoning = @phoning.after(item)
      @money = @money.after(item)
      @amount = @amount.after(item, @previous)
      @previous = item
    }
  }
}

// Such a mark is heard in place of its pause.
pub fn Context.hear_mark(edit self, mark: Mark) {
  @serial = @serial.after_mark(mark, @previous)
  @phoning = @phoning.after_mark(mark)
  @money = @money.after_mark(mark)
  @amount = @amount.after(:pause(mark.pause), @previous)
  @previous = :pause(mark.pause)
}

// A list's side is nothing to the other cues.
pub fn Context.hear_side(edit self, word: Str) {
  @serial = @serial.after_side()
  @previous = :word(word)
}

// Returns the context for a price whose minus is next.
pub fn Context.past_minus(self) -> Context {
  var later = copy self
  later.hear_mark(:minus)
  later
}

// Returns whether a few digits here would be dialed. "Call 911" is, and "call 15 minutes early"
// isn't.
pub fn Context.expects_short_phone(self, digits: Int) -> Bool {
  @previous is :word("extension" | "ext") or (digits >= 3 and @previous is :word("call" | "dial"))
}

pub fn Context.expects_date(self) -> Bool {
  @previous
      is :word("on" | "by" | "due" | "until" | "before" | "after" | "since" | "from" | "dated")
    or (@previous is :word(word) and is_weekday(word))
}

pub fn is_weekday(word: Str) -> Bool {
  word is "monday" | "tuesday" | "wednesday" | "thursday" | "friday" | "saturday" | "sunday"
}

pub fn Context.expects_price(self) -> Bool { @money.expects_price(@previous) }
