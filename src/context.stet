// What the sentence so far says about the digits that come next.

import unicode
import ./conventions { Conventions, Currency }
import ./cues/serial { SerialCue }
import ./item { Item }
import ./numerals { Numeral }

// How far a word such as "fee" leads.
type Reach = nowhere | rest_of_line | next_item

pub type Context {
  pub readonly conventions: Conventions,
  // In a message that's written in capitals, they don't mark a word as a serial number.
  pub readonly is_shouted: Bool,
  // That of a price that has none of its own. It's the caller's, unless the message names another.
  pub readonly default_currency: Currency?,
  pub readonly serial: SerialCue = SerialCue(),
  // A word such as "call" is earlier in the sentence.
  pub readonly is_about_phoning: Bool = false,
  pub readonly is_phoning_since_serial: Bool = false,
  money: Reach = :nowhere,
  // A currency came last, or with only a minus since, and wasn't read with an amount.
  pub readonly is_after_currency: Bool = false,
  // An amount came last, apart from its currency, its percent or its rate.
  pub readonly is_after_amount: Bool = false,
  pub readonly previous: Item = :pause(:sentence),
}

pub fn Context.new(message: Str, conventions: Conventions) -> Context {
  Context {
    conventions,
    is_shouted: message.contains("SERIAL") or not message.char_list().any(unicode.is_lower),
    default_currency: if names_other_currency(message, conventions.currency) {
      none
    } else {
      conventions.currency
    },
  }
}

fn names_other_currency(message: Str, usual: Currency) -> Bool {
  others = Currency.all.filter(currency => currency != usual)
  var word = ""
  for c in "{message} ".chars {
    if unicode.is_letter(c) {
      word.push_char(c.lower_ascii())
    } else if not word.is_empty() {
      if others.any(other => word == other.code or word == other.unit or word == other.name) {
        return true
      }

      word.clear()
    }
  }

  others.any(other => message.contains(other.sign))
}

pub fn Context.hear(edit self, item: Item) {
  if item is :pause(:column) { return }  // To every cue, a tab is just a space.
  if item is :pause(:sentence) {
    self = Context {
      conventions: @conventions,
      is_shouted: @is_shouted,
      default_currency: @default_currency,
    }

    return
  }

  if item is :word(
    "call" | "phone" | "telephone" | "tel" | "dial" | "ring" | "text" | "fax" | "mobile"
  ) {
    @is_about_phoning = true
    @is_phoning_since_serial = true
  }

  if item is :word("serial" | "serials") { @is_phoning_since_serial = false }

  if @money is :next_item { @money = :nowhere }
  if is_money_word(item) { @money = :rest_of_line }
  if item is not :word("minus") { @is_after_currency = names_currency(item) }
  @is_after_amount = match item {
    :number(_) | :price(_) => true
    :word(word) if Numeral.from_word(word) is not none => true
    :word("percent" | "slash") => @is_after_amount
    else => @is_after_amount and (names_currency(item) or @previous is :word("slash"))
  }

  @serial = @serial.after(item, @previous)
  @previous = item
}

// The full stop of a name ends the sentence for every cue but the label's.
pub fn Context.hear_stop_in_name(edit self) {
  var next = copy self
  next.hear(:pause(:sentence))
  self = Context {
    ..next,
    serial: @serial.after_stop_in_name(),
    is_phoning_since_serial: @is_phoning_since_serial,
  }
}

// A side leaves every cue as it was, so that the list goes on as it would without it.
pub fn Context.hear_side(edit self, word: Str) {
  @previous = :word(word)
  @serial = @serial.after_side()
}

// A word such as "fee" only leads to the very start of the next line.
pub fn Context.begin_line(edit self) {
  if @money is :rest_of_line { @money = :next_item }
}

pub fn Context.begin_clause(edit self) { @money = :nowhere }

// Returns the context for what follows a dash that's next, and may be a part of it.
pub fn Context.past_dash(self) -> Context {
  var later = copy self
  later.hear(:pause(:clause))
  later.money = @money
  later
}

// Returns whether a few digits here would be dialed. "Call 911" is, and "call 15 minutes early"
// isn't.
pub fn Context.expects_short_phone(self, digits: Int) -> Bool {
  @previous is :word("extension" | "ext") or (digits >= 3 and @previous is :word("call" | "dial"))
}

pub fn Context.expects_date(self) -> Bool {
  @previous
      is :word("on" | "by" | "due" | "until" | "before" | "after" | "since" | "from" | "dated")
    or (@previous is :word(word) and is_weekday(word))
}

pub fn is_weekday(word: Str) -> Bool {
  word is "monday" | "tuesday" | "wednesday" | "thursday" | "friday" | "saturday" | "sunday"
}

pub fn Context.is_about_money(self) -> Bool { @money is not :nowhere }

// Returns whether an amount here would finish a phrase such as "the fee for the repair is".
pub fn Context.expects_price(self) -> Bool {
  leads_to_amount =
    @previous is :pause(_) | :word("is" | "was" | "be" | "of" | "to" | "you" | "only" | "about")
  is_money_word(@previous) or (@is_about_money() and leads_to_amount)
}

fn is_money_word(item: Item) -> Bool {
  item is :word(
    "cost" | "costs" | "price" | "fee" | "total" | "balance" | "charge" | "charged" | "refund"
      | "refunded" | "pay" | "paid" | "owe"
  )
}

fn names_currency(item: Item) -> Bool {
  item is :word(word)
    and Currency.all.any(currency => word == currency.name or word == currency.code)
}
