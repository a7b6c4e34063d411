// Whether the sentence is about several serial numbers, and how far their list has come.

import ../item { Item }
import ./roles { is_enclosing_mark, role }
import ./stage { Stage }

pub type Listing =
  | singular
  // "The numbers in your serial are". A comma or an "and" leads to another serial, but sides and
  // marks are read as they are anywhere else.
  | plural
  // "Serial numbers", whose serials may have sides, and marks round them.
  | labeled(Progress)

// How many serial numbers a list has had so far, and how many times "left" or "right".
pub type Progress {
  serials: Size = 0,
  sides: Size = 0,
  // What stood before the last serial, until a divider comes. Only its twin can close the serial,
  // and any other mark begins a remark.
  opening: Item? = none,
}

pub fn Listing.is_plural(self) -> Bool { self is not :singular }

// `stage` is the one before the item.
pub fn Listing.after(take self, item: Item, previous: Item, stage: Stage) -> Listing {
  match (self, item) {
    (_, :word("serials")) => :labeled(Progress {})
    (_, :word("numbers")) if stage is :next => :labeled(Progress {})
    (:singular, :word("numbers")) => :plural
    (:labeled(_), :word("serial")) if not stage.expects_serial() => :plural
    (:labeled(list), _) => :labeled(list.after(item, previous))
    else => self
  }
}

fn Progress.after(take self, item: Item, previous: Item) -> Progress {
  var list = self
  if role(item) is :divider { list.opening = none }
  if item is :serial(_) and previous is not :serial(_) {
    list.serials += 1
    list.opening = previous
  }

  list
}

pub fn Listing.after_side(take self) -> Listing {
  var listing = self
  if edit listing is :labeled(list) { list.sides += 1 }
  listing
}

// An initial isn't one of the list's serials.
pub fn Listing.after_stop_in_name(self) -> Listing {
  if self is :labeled(list) { :labeled(Progress { sides: list.sides }) } else { self }
}

// Returns whether an item would only decorate one of the list's serials, as a # or a bracket does.
pub fn Listing.is_decoration(self, item: Item, previous: Item) -> Bool {
  :labeled(list) = self else return false
  if item is :word("number") { return true }  // That's how a # is heard.
  if not is_enclosing_mark(item) { return false }
  opening = list.opening else return true
  item == closing_mark(opening) and (item is :word(_) or previous is :serial(_))
}

fn closing_mark(opening: Item) -> Item {
  match opening {
    :word("<") => :word(">")
    :word("«") => :word("»")
    else => opening
  }
}

// Returns whether the latest serial could be the list's last, and still lacks its side.
pub fn Listing.awaits_last_side(self) -> Bool {
  self is :labeled(list) and list.serials >= 2 and list.sides < list.serials
}
