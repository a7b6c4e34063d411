// Fills a template's slots from the caller's fields, or lists what's wrong with them.

import ./catalog { Catalog }
import ./conventions { Conventions }
import ./fields { Field, read_field }
import ./item { Item }
import ./message
import ./names
import ./slots { Part }

// All but the first have the slot's name.
pub type Mistake =
  // A brace that's no part of a slot, at this offset in bytes.
  | stray_brace(Size)
  // The slot touches a letter, a digit, a hyphen, $, £ or €.
  | touching(Text)
  | no_field(Text)
  | several_fields(Text)
  // The value is blank, or doesn't fit its kind.
  | misfit(Text)

// Every mistake, once, in the template's order.
pub data Mistakes { list: List<Mistake> }

pub data Filled {
  // The items of each stretch and slot.
  parts: List<List<Item>>,
  // The items of each of the caller's fields. One that no slot names has none.
  fields: List<List<Item>>,
}

pub fn fill(template: Str, given: [Field], recorded: Catalog, conventions: Conventions) -> Filled
    fails Mistakes {
  spec written = slots.split(template)

  claim if succeeds {
    result.parts.size == written.size and result.fields.size == given.size
  }

  claim if succeeds {
    every part in written { part is not :stray_brace(_) }
  }

  // A stretch is read by itself, and so is a field, whatever stands round its slots.
  claim if succeeds {
    every at, part in written {
      if part is :stretch(text) { result.parts[at] == message.read_items(text, conventions) }
    }
  }

  claim if succeeds {
    every at, field in given {
      if written.has(:slot(field.name)) {
        read_field(field, recorded, conventions) == result.fields[at]
      } else {
        result.fields[at].is_empty()
      }
    }
  }

  // Each slot has a field, and has just the items that the field has alone.
  claim if succeeds {
    every part in written {
      if part is :slot(name) {
        any field in given { field.name == name }
      }
    }
  }

  claim if succeeds {
    every at, part in written {
      every position, field in given {
        if part == :slot(field.name) { result.parts[at] == result.fields[position] }
      }
    }
  }

  claim if succeeds {
    every items in result.parts { names.spells_only_unrecorded(items, recorded.phrases) }
  }

  parts = slots.split(template)
  sources = read_sources(parts, given, recorded, conventions)
  list = find_mistakes(parts, sources)
  if not list.is_empty() { fail Mistakes { list } }

  Filled {
    parts: parts.map(part => match part {
      :stretch(text) => message.read_items(text, conventions)
      :slot(name) => items_named(name, sources)
      :stray_brace(_) => []
    }),
    fields: given.map(field => items_named(field.name, sources)),
  }
}

// What the fields of one name give its slots. The items are none if any of the values doesn't fit.
data Source { items: List<Item>?, is_ambiguous: Bool }

// Reads just the fields that a slot names, and each only once, however many slots it fills.
fn read_sources(
  parts: [Part],
  given: [Field],
  recorded: Catalog,
  conventions: Conventions,
) -> Map<Text, Source> {
  claim every name, _ in result {
    parts.has(:slot(name)) and any field in given { field.name == name }
  }

  claim every field in given {
    if result.get(field.name) is some(source) and not source.is_ambiguous {
      source.items == read_field(field, recorded, conventions)
    }
  }

  var names = Set<Text>()
  for part in parts {
    invariant every name in names { parts.has(:slot(name)) }

    if part is :slot(name) { names.add(name) }
  }

  var sources = Map<Text, Source>()
  for at, field in given {
    invariant every name, _ in sources {
      names.has(name) and any done in given[..at] { done.name == name }
    }

    invariant every done in given[..at] {
      if names.has(done.name) {
        sources.get(done.name) is some(source)
          and (source.is_ambiguous or source.items == read_field(done, recorded, conventions))
      }
    }

    if not names.has(field.name) { continue }
    has_misfit = sources.get(field.name) is some(earlier) and earlier.items is none
    sources[field.name] = Source {
      items: if has_misfit { none } else { read_field(field, recorded, conventions) },
      is_ambiguous: sources.has(field.name),
    }
  }

  sources
}

fn items_named(name: Str, sources: Map<Text, Source>) -> List<Item> {
  if sources.get(name) is some(source) and source.items is some(items) { items } else { [] }
}

spec fn can_be_said(part: Part, sources: Map<Text, Source>) -> Bool {
  match part {
    :stretch(_) => true
    :slot(name) =>
      sources.get(name) is some(source) and not source.is_ambiguous and source.items is not none
    :stray_brace(_) => false
  }
}

fn find_mistakes(parts: [Part], sources: Map<Text, Source>) -> List<Mistake> {
  claim if result.is_empty() {
    every part in parts { can_be_said(part, sources) }
  }

  var found = Set<Mistake>()
  for at, part in parts {
    if part is :stray_brace(offset) { found.add(:stray_brace(offset)) }
    :slot(name) = part else continue
    if slots.is_touched(parts, at) { found.add(:touching(name)) }
    if sources.get(name) is some(source) {
      if source.is_ambiguous { found.add(:several_fields(name)) }
      if source.items is none { found.add(:misfit(name)) }
    } else {
      found.add(:no_field(name))
    }
  }

  found.keys()
}
