test "an aside is only in the repeat, set off by pauses" {
  lines: List<Line> = [:say("fifty"), :aside(["five", "zero"]), :say("days")]
  expect beats(lines, :first) == [:word("fifty"), :word("days")]
  expect beats(lines, :repeat) == [
    :word("fifty"),
    :pause(:character),
    :word("five"),
    :word("zero"),
    :pause(:group),
    :word("days"),
  ]
}
