// Lemmas that put a faithful reading together from its pieces.

part of fidelity

pub proof fn add_piece(text: [u8], items: [Item], piece: [u8], more: [Item], order: DateOrder) {
  require is_faithful(text, items, order), stands_for(piece, more, order)
  claim is_faithful(text + piece, items + more, order)

  prove (text + piece)[..text.size] == text and (text + piece)[text.size..] == piece
}

pub proof fn one_piece(piece: [u8], items: [Item], order: DateOrder) {
  about is_faithful(piece, items, order)
  claim if stands_for(piece, items, order) { is_faithful(piece, items, order) }
}

pub proof fn join(text: [u8], items: [Item], rest: [u8], more: [Item], order: DateOrder) {
  require is_faithful(text, items, order), is_faithful(rest, more, order)
  decreases rest.size
  claim is_faithful(text + rest, items + more, order)

  prove every cut in 0..rest.size {
    every count in 0..=more.size {
      if is_faithful(rest[..cut], more[..count], order)
          and stands_for(rest[cut..], more[count..], order) {
        is_faithful(text + rest, items + more, order)
      }
    }
  } by {
    join(text, items, rest[..cut], more[..count], order)
    add_piece(text + rest[..cut], items + more[..count], rest[cut..], more[count..], order)
  }
}

pub proof fn read_on(
  start: Scanner,
  items: [Item],
  middle: Scanner,
  more: [Item],
  end: Scanner,
  order: DateOrder,
) {
  require middle.follows(start), is_faithful(middle.passed(start), items, order)
  require end.follows(middle), is_faithful(end.passed(middle), more, order)
  claim end.follows(start), is_faithful(end.passed(start), items + more, order)

  join(middle.passed(start), items, end.passed(middle), more, order)
}

pub proof fn read_on_in_prose(
  start: Scanner,
  items: [Item],
  middle: Scanner,
  more: [Item],
  end: Scanner,
) {
  require middle.follows(start), is_faithful_prose(middle.passed(start), items)
  require end.follows(middle), is_faithful_prose(end.passed(middle), more)
  claim end.follows(start), is_faithful_prose(end.passed(start), items + more)

  read_on(start, items, middle, more, end, :month_first)
  read_on(start, items, middle, more, end, :day_first)
}

pub proof fn read_range(
  start: Scanner,
  at_dash: Scanner,
  after_dash: Scanner,
  end: Scanner,
  items: [Item],
  order: DateOrder,
) {
  require items.size == 3
  require stands_for(at_dash.passed(start), [items[0]], order)
  require stands_for(after_dash.passed(at_dash), [items[1]], order)
  require stands_for(end.passed(after_dash), [items[2]], order)
  claim end.follows(start), is_faithful(end.passed(start), items, order)

  read_on(start, [items[0]], at_dash, [items[1]], after_dash, order)
}

pub proof fn only_written_items(text: [u8], items: [Item], order: DateOrder) {
  require is_faithful(text, items, order)
  decreases text.size
  claim every item in items { item is not :digits_of(_, _) | :spelled(_) }

  prove every cut in 0..text.size {
    every count in 0..=items.size {
      if is_faithful(text[..cut], items[..count], order)
          and stands_for(text[cut..], items[count..], order) {
        items.all(item => item is not :digits_of(_, _) | :spelled(_))
      }
    }
  } by {
    only_written_items(text[..cut], items[..count], order)
  }
}

proof fn prose_in_either_order(text: [u8], items: [Item], order: DateOrder) {
  about is_faithful(text, items, order)
  claim if is_faithful_prose(text, items) { is_faithful(text, items, order) }
}

pub proof fn serials_of_groups(groups: [Text]) {
  claim groups.map(group => Item.serial(group)).flat_map(item => characters_spelled(item))
    == groups.flat_map(group => group.char_list())

  if not groups.is_empty() { serials_of_groups(groups[..groups.size - 1]) }
}
