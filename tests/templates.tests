// Tries templates through the function that C calls.

import ../phone_prompts { TemplatePrompts, Unrecorded, prepare, prepare_template, vocabulary }
import ../src/conventions { Conventions }
import ../src/fields { Field, Kind }
import ../src/listening { america, britain }
import ../src/pacing { Step }
import ../src/template { Mistakes }
import ./calling { Heard, hear, played, unrecorded_in_template }

fn field(name: Str, kind: Kind, value: Str) -> Field { Field { name, kind, value } }

// Records each word that's needed, and listens.
fn hear_all(template: Str, given: [Field], conventions: Conventions = america) -> Heard {
  hear(template, given, unrecorded_in_template(template, given, [], conventions), conventions)
}

test "a code is spelled whatever it looks like, and a date can be repeated alone" {
  template = "Order #\{order} for card ending \{card} ships on \{due}."
  given = [
    field("order", :code, "03-04-2027"),
    field("card", :code, "1550"),
    field("due", :date, "2027-03-15"),
  ]
  heard = hear_all(template, given)
  expect heard.without_pauses()
    == "order number zero three dash zero four dash two zero two seven for card ending one five five zero ships on march fifteenth twenty twenty seven"
  expect heard.alone[2] == "march fifteenth that is one five twenty twenty seven"
  expect hear_all(template, given, britain).alone[2]
    == "the fifteenth that is one five of march twenty twenty seven"
}

test "a code's pauses are as long as a space in a serial gives" {
  expect prepare_template("\{a}", [field("a", :code, "12ab34 5")], vocabulary(), america).first
    == prepare("SN 12AB 34 5", vocabulary(), america).first[3..]
}

test "a code that's repeated alone has its letters spelled out" {
  expect hear_all("\{a}", [field("a", :code, "15B")]).alone == ["one five B as in bravo"]
}

test "a label has no bearing on the fields after it" {
  template = "Serial number \{tel} \{n} \{fee}/mo until \{end}"
  (tel, end) = (field("tel", :phone, "(+44) 20-7946"), field("end", :date, "2028-03"))
  expect hear_all(template, [
    tel,
    field("n", :count, "12500"),
    field("fee", :price, "-£15.50"),
    end,
  ]).first
    == "serial number | plus four four | two zero | seven nine four six | twelve thousand five hundred minus fifteen pounds and fifty pence slash mo until march twenty twenty eight"

  heard = hear_all(template, [tel, field("n", :count, "100"), field("fee", :price, "50"), end])
  expect heard.first.contains("one hundred | fifty dollars")
  expect heard.alone[2] == "fifty dollars that is five zero"
}

test "a field in two slots is repeated once, and an ignored one has no steps" {
  given = [field("s", :code, "07"), field("old", :date, "soon")]
  template = "S/N \{s} ships in 100 days. Again, \{s}."
  heard = hear_all(template, given)
  expect heard.without_pauses()
    == "serial number zero seven ships in one hundred days again zero seven"
  expect heard.alone[0] == "zero seven"
  clips = unrecorded_in_template(template, given, [])
  expect prepare_template(template, given, clips, america).fields[1] == []
}

test "braces in a text are never slots" {
  given = [field("who", :text, "\{s} 15"), field("s", :code, "07")]
  var clips = vocabulary() + [Text("ready")]
  expect unrecorded_in_template("Serial \{who} is ready", given, clips) == ["\{", "}"]

  clips.extend(["\{", "}"])
  prompts = prepare_template("Serial \{who} is ready", given, clips, america)
  expect played(prompts.first, clips).join(" ") == "serial \{ letter_s } fifteen is ready"
  expect prompts.fields[1] == []
}

test "a phrase may span a slot's edge, and a word that only the field lacks is reported" {
  given = [field("n", :count, "15")]
  var clips: List<Text> = ["ready in fifteen", "that is", "one", "five"]
  expect unrecorded_in_template("Ready in \{n}", given, clips) == ["fifteen"]

  clips.push("fifteen")
  explanation: List<Step> = [
    :pause_ms(400),
    :clip(1),
    :pause_ms(200),
    :clip(2),
    :pause_ms(200),
    :clip(3),
    :pause_ms(700),
  ]
  expect prepare_template("Ready in \{n}", given, clips, america) == TemplatePrompts {
    first: [:clip(0)],
    repeat: [Step.clip(0)] + explanation,
    fields: [[Step.clip(4)] + explanation],
    spelled: [],
  }
}

test "every mistake is listed before any recording is looked for" {
  given = [
    field("a", :date, "2027-02-29"),
    field("d", :count, "4"),
    field("e", :code, "1"),
    field("e", :code, "2"),
  ]
  expect prepare_template("\{a} \{B} \{c} \{d}th \{e} \{c}", given, [], america) fails Mistakes {
    list: [
      :misfit("a"),
      :stray_brace(4),
      :stray_brace(6),
      :no_field("c"),
      :touching("d"),
      :several_fields("e"),
    ],
  }
}

test "a value that doesn't fit is never corrected" {
  given = each(
    field("a", :date, "3/4/2027"),
    field("a", :date, "2027-13"),
    field("a", :count, "007"),
    field("a", :count, "1,250"),
    field("a", :count, "1000000000"),
    field("a", :price, "15.5"),
    field("a", :price, "$-5"),
    field("a", :price, "50 EUR"),
    field("a", :phone, "15"),
    field("a", :phone, "555-0199x"),
    field("a", :code, "  "),
    field("a", :text, "  "),
  )

  expect prepare_template("\{a}", [given], vocabulary(), america) fails Mistakes {
    list: [:misfit("a")],
  }
}

test "a message has no slots" {
  expect prepare("Ready \{n}", vocabulary(), america) fails Unrecorded {
    words: ["ready", "\{", "}"],
  }
}

test "a stretch keeps its pauses" {
  given = [field("a", :count, "1")]
  expect prepare_template("\{a}, \{a}. \{a}\n", given, ["one"], america).first
    == [:clip(0), :pause_ms(450), :clip(0), :pause_ms(800), :clip(0), :pause_ms(450)]
}

const numbers: List<Field> = [
  field("", :count, "100"),
  field("", :price, "15"),
  field("", :date, "2020-03"),
  field("", :code, "5"),
  field("", :phone, "911"),
  field("", :text, "twenty"),
  field("", :text, "five"),
  field("", :text, "10:30"),
]

test "a pause parts any two numbers that meet at a slot's edge" {
  (a, b) = (Field { ..each(numbers), name: "a" }, Field { ..each(numbers), name: "b" })
  given = [a, b, field("quote", :text, "\"")]
  expect hear_all(each("\{a} \{b}", "\{a}\{b}", "\{a} \{quote} \{b}"), given).first
    == "{hear_all("\{a}", given).first} | {hear_all("\{b}", given).first}"
}

test "a pause parts a field from a number in the template, unless they're one" {
  given = [field("n", :count, "2")]
  expect hear_all("twenty \{n} 5 \{n} five", given).first == "twenty | two | five | two | five"
  expect hear_all("\{n} million", given).first == "two million"
}

test "another currency only bears on its own stretch or text, and never on a price field" {
  given = [field("fee", :price, "1.10"), field("note", :text, "GBP total 3.10")]
  expect hear_all("In euros it costs 2.10 or \{fee}, \{note}, and costs 4.10", given)
      .without_pauses()
    == "in euros it costs two point one zero or one dollar and ten cents gbp total three point one zero and costs four dollars and ten cents"
}
