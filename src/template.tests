import ./fields { Kind }
import ./listening { america }

fn field(name: Str, kind: Kind, value: Str) -> Field { Field { name, kind, value } }

fn mistakes(template: Str, given: [Field]) -> List<Mistake> {
  _ = fill(template, given, Catalog([]), america) catch e { return e.list }
  []
}

test "a field may fill several slots, and one that no slot names is ignored" {
  given = [field("old", :date, "soon"), field("s", :code, "07"), field("old", :text, "")]
  expect fill("Aid \{s}, \{s}", given, Catalog([]), america) == Filled {
    parts: [[:word("aid")], [:serial("07")], [:pause(:clause)], [:serial("07")], []],
    fields: [[], [:serial("07")], []],
  }
}

test "a field's name has to be the slot's exactly" {
  expect mistakes("\{a}", [field(each("A", " a", "\{a}", ""), :count, "1")]) == [:no_field("a")]
}

test "both slots of a range touch its hyphen" {
  given = [field("low", :count, "3"), field("high", :count, "5")]
  expect mistakes("\{low}-\{high}", given) == [:touching("low"), :touching("high")]
  expect mistakes("\{low} - \{high}", given) == []
}

test "each sort of mistake is listed once for a name, where the template first has it" {
  given = [field("b", :count, "x"), field("c", :count, "")]
  expect mistakes("\{c} \{a} } \{b} $\{a} $\{a} \{b} }", given) == [
    :misfit("c"),
    :no_field("a"),
    :stray_brace(8),
    :misfit("b"),
    :touching("a"),
    :stray_brace(28),
  ]
}

test "one slot may have several mistakes" {
  (good, bad) = (field("a", :count, "1"), field("a", :count, "x"))
  expect mistakes("\{a}th", []) == [:touching("a"), :no_field("a")]
  expect mistakes("\{a}", [good, good]) == [:several_fields("a")]
  all: List<Mistake> = [:touching("a"), :several_fields("a"), :misfit("a")]
  expect mistakes("\{a}th", [good, bad]) == all
  expect mistakes("\{a}th", [bad, good, good]) == all
}
