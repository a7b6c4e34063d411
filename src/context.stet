// What the sentence so far says about the digits that come next.

import unicode
import ./conventions { Conventions, Currency }
import ./cues/verbs
import ./item { Item }
import ./numerals { Numeral }

// How a cue, such as the word "serial", bears on what comes next.
pub type Cue =
  | absent
  // "Serial number: _"
  | next
  // "The serial number of your aid _". An "is" or a colon would bring it back to `next`.
  | awaited
  // "The serial number, printed on the case, _". Only a verb straight away would bring it back.
  | interrupted
  // "Serial number 0012 _", which may go on with another group.
  | just_given
  // It's somewhere earlier in the sentence.
  | mentioned

// How far a word such as "fee" leads.
type Reach = nowhere | rest_of_line | next_item

// How many serial numbers a list has had so far, and how many times "left" or "right".
type Listed {
  serials: Size = 0,
  sides: Size = 0,
  // What stood before the last serial, until a divider comes. Only its twin can close the serial,
  // and any other mark begins a remark.
  opening: Item? = none,
}

pub type Context {
  pub readonly conventions: Conventions,
  // In a message that's written in capitals, they don't mark a word as a serial number.
  pub readonly is_shouted: Bool,
  // That of a price that has none of its own. It's the caller's, unless the message names another.
  pub readonly default_currency: Currency?,
  pub readonly serial: Cue = :absent,
  // What `serial` would be if the last item turned out to be an initial or a title.
  pub readonly serial_past_name: Cue = :absent,
  // No serial has come since the label, unless it's one letter.
  lacks_serial: Bool = false,
  // After "serial numbers", a comma or an "and" leads to another.
  is_list: Bool = false,
  // This is none unless a plural label began the list, though "numbers" anywhere sets `is_list`.
  listed: Listed? = none,
  // No prose has come since the label or the last serial number that it led to. This outlasts the
  // cue in one that's written like "(800) 555-0199".
  pub readonly is_among_serials: Bool = false,
  // A labeled serial came last, apart from its side and the marks round it.
  pub readonly is_just_after_serial: Bool = false,
  // A word such as "call" is earlier in the sentence.
  pub readonly is_about_phoning: Bool = false,
  pub readonly is_phoning_since_serial: Bool = false,
  money: Reach = :nowhere,
  // A currency came last, or with only a minus since, and wasn't read with an amount.
  pub readonly is_after_currency: Bool = false,
  // An amount came last, apart from its currency, its percent or its rate.
  pub readonly is_after_amount: Bool = false,
  pub readonly previous: Item = :pause(:sentence),
}

pub fn Context.new(message: Str, conventions: Conventions) -> Context {
  Context {
    conventions,
    is_shouted: message.contains("SERIAL") or not message.char_list().any(unicode.is_lower),
    default_currency: if names_other_currency(message, conventions.currency) {
      none
    } else {
      conventions.currency
    },
  }
}

fn names_other_currency(message: Str, usual: Currency) -> Bool {
  others = Currency.all.filter(currency => currency != usual)
  var word = ""
  for c in "{message} ".chars {
    if unicode.is_letter(c) {
      word.push_char(c.lower_ascii())
    } else if not word.is_empty() {
      if others.any(other => word == other.code or word == other.unit or word == other.name) {
        return true
      }

      word.clear()
    }
  }

  others.any(other => message.contains(other.sign))
}

pub fn Context.hear(edit self, item: Item) {
  if item is :pause(:column) { return }  // To every cue, a tab is just a space.
  if item is :pause(:sentence) {
    self = Context {
      conventions: @conventions,
      is_shouted: @is_shouted,
      default_currency: @default_currency,
    }

    return
  }

  if item is :word(
    "call" | "phone" | "telephone" | "tel" | "dial" | "ring" | "text" | "fax" | "mobile"
  ) {
    @is_about_phoning = true
    @is_phoning_since_serial = true
  }

  if item is :word("serial" | "serials") {
    @is_phoning_since_serial = false
    @lacks_serial = true
  }

  if @money is :next_item { @money = :nowhere }
  if is_money_word(item) { @money = :rest_of_line }
  if item is not :word("minus") { @is_after_currency = names_currency(item) }
  @is_after_amount = match item {
    :number(_) | :price(_) => true
    :word(word) if Numeral.from_word(word) is not none => true
    :word("percent" | "slash") => @is_after_amount
    else => @is_after_amount and (names_currency(item) or @previous is :word("slash"))
  }

  @serial_past_name = match @serial {
    :next | :awaited | :interrupted => :awaited
    :mentioned if @lacks_serial => :mentioned
    else => :absent
  }

  if item is :serial(serial) and serial.bytes is not ['A'..='Z'] { @lacks_serial = false }

  @follow_list(item)
  if not @is_list_mark(item) {
    @serial = @cue_after(item)
    @is_among_serials = match item {
      :word("serial" | "serials") => true
      :serial(_) if @expects_serial() => true
      :serial(_) | :number(_) | :date(_) | :pause(:group) | :word("plus") => @is_among_serials
      else => @is_among_serials and (@serial is :next or (@is_list and role(item) is :divider))
    }
  }

  @is_just_after_serial = match item {
    :serial(_) => @is_among_serials
    else => @is_just_after_serial and (is_enclosing_mark(item) or item is :word("left" | "right"))
  }

  @previous = item
}

fn Context.follow_list(edit self, item: Item) {
  if item is :word("numbers" | "serials") { @is_list = true }
  if item is :word("serial") and not @expects_serial() { @listed = none }
  if item is :word("serials") or (item is :word("numbers") and @serial is :next) {
    @listed = Listed {}
  }

  edit listed = @listed else return
  if role(item) is :divider { listed.opening = none }
  if item is :serial(_) and @previous is not :serial(_) {
    listed.serials += 1
    listed.opening = @previous
  }
}

// Returns whether an item only marks a serial of a list, and so leaves the cue as it was.
fn Context.is_list_mark(self, item: Item) -> Bool {
  listed = @listed else return false
  fits = match listed.opening {
    none => true
    some(opening) => item == closing_mark(opening) and (item is :word(_) or @previous is :serial(_))
  }

  // A # is heard as "number".
  @expects_serial() and (item is :word("number") or (fits and is_enclosing_mark(item)))
}

fn Context.cue_after(self, item: Item) -> Cue {
  match (@serial, item) {
    (_, :word("serial" | "serials")) => :next
    (:next | :just_given, :serial(_)) => :just_given
    (:next, :word("now" | "still")) if role(@previous) is :verb => :next
    (:awaited, :pause(:clause)) => :interrupted
    // "The serial numbers of your left and right aids".
    (:awaited, :word("and" | "or")) if @previous is :word("left" | "right") => :awaited
    (:interrupted, _) => resume(item)
    else => fade(@serial, role(item), @is_list)
  }
}

// The full stop of a name ends the sentence for every cue but the label's.
pub fn Context.hear_stop_in_name(edit self) {
  var next = copy self
  next.hear(:pause(:sentence))
  self = Context {
    ..next,
    serial: @serial_past_name,
    lacks_serial: true,
    is_list: @is_list,
    // An initial isn't one of its serials.
    listed: @listed.map(listed => Listed { sides: listed.sides }),
    is_phoning_since_serial: @is_phoning_since_serial,
  }
}

// A side leaves every cue as it was, so that the list goes on as it would without it.
pub fn Context.hear_side(edit self, word: Str) {
  @previous = :word(word)
  if @serial is :just_given { @is_just_after_serial = true }  // As in "0017 - left".
  if edit @listed is some(listed) { listed.sides += 1 }
}

// A word such as "fee" only leads to the very start of the next line.
pub fn Context.begin_line(edit self) {
  if @money is :rest_of_line { @money = :next_item }
}

pub fn Context.begin_clause(edit self) { @money = :nowhere }

// Returns the context for what follows a dash that's next, and may be a part of it.
pub fn Context.past_dash(self) -> Context {
  var later = copy self
  later.hear(:pause(:clause))
  later.money = @money
  later
}

// Returns whether a "number" or a "no." here would finish a label.
pub fn Context.is_in_label(self) -> Bool {
  @serial is :next and @previous is :word("serial" | "id")
}

pub fn Context.is_in_labeled_list(self) -> Bool {
  @listed is not none and (@expects_serial() or @is_among_serials)
}

// Returns whether a side here would be for the serial just given, and that could be the list's
// last.
pub fn Context.awaits_last_side(self) -> Bool {
  @previous is :serial(_)
    and @listed is some(listed)
    and listed.serials >= 2
    and listed.sides < listed.serials
}

pub fn Context.expects_serial(self) -> Bool { @serial is :next | :just_given }

// Returns whether a few digits here would be dialed. "Call 911" is, and "call 15 minutes early"
// isn't.
pub fn Context.expects_short_phone(self, digits: Int) -> Bool {
  @previous is :word("extension" | "ext") or (digits >= 3 and @previous is :word("call" | "dial"))
}

pub fn Context.expects_date(self) -> Bool {
  @previous
      is :word("on" | "by" | "due" | "until" | "before" | "after" | "since" | "from" | "dated")
    or (@previous is :word(word) and is_weekday(word))
}

pub fn is_weekday(word: Str) -> Bool {
  word is "monday" | "tuesday" | "wednesday" | "thursday" | "friday" | "saturday" | "sunday"
}

pub fn Context.is_about_money(self) -> Bool { @money is not :nowhere }

// Returns whether an amount here would finish a phrase such as "the fee for the repair is".
pub fn Context.expects_price(self) -> Bool {
  leads_to_amount =
    @previous is :pause(_) | :word("is" | "was" | "be" | "of" | "to" | "you" | "only" | "about")
  is_money_word(@previous) or (@is_about_money() and leads_to_amount)
}

fn is_money_word(item: Item) -> Bool {
  item is :word(
    "cost" | "costs" | "price" | "fee" | "total" | "balance" | "charge" | "charged" | "refund"
      | "refunded" | "pay" | "paid" | "owe"
  )
}

fn names_currency(item: Item) -> Bool {
  item is :word(word)
    and Currency.all.any(currency => word == currency.name or word == currency.code)
}

// What an item does between a cue and its number.
type Role = filler | verb | divider | other

fn role(item: Item) -> Role {
  match item {
    :word("number" | "numbers" | "id" | "in" | "with") => :filler
    _ if is_enclosing_mark(item) => :filler
    :word("=") | :pause(:colon) => :verb
    :word(word) if verbs.leads(word, :in_clause) => :verb
    :word("and" | "or" | "but") | :pause(_) => :divider
    else => :other
  }
}

fn is_enclosing_mark(item: Item) -> Bool {
  item is :pause(:group) | :word("*" | "`" | "<" | ">" | "«" | "»")
}

fn closing_mark(opening: Item) -> Item {
  match opening {
    :word("<") => :word(">")
    :word("«") => :word("»")
    else => opening
  }
}

fn resume(item: Item) -> Cue {
  :word(word) = item else return :mentioned
  match verbs.lead(word, :after_remark) {
    :now => :next
    :later => :awaited
    :not_at_all => :mentioned
  }
}

table fade(cue: Cue, role: Role, is_list: Bool) -> Cue {
  :absent     | _        | _    => :absent
  :next       | :other   | _    => :awaited
  :next       | _        | _    => :next
  :awaited    | :verb    | _    => :next
  :awaited    | :divider | _    => :mentioned
  :awaited    | _        | _    => :awaited
  :just_given | :divider | true => :just_given
  _           | _        | _    => :mentioned
}
