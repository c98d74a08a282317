expect Span.read("9:05-24:00") == Span { start: 545, end: 1440 }
expect Span.read("0:00-0:01")?.text() == "00:00-00:01"

test "a time reads back as it's shown" (span: Span) { expect Span.read(span.text()) == span }

test "anything else is refused" {
  text: Str = each(
    "",
    "-",
    "24:00-24:00",
    "9:00-25:00",
    "009:00-10:00",
    ":30-10:00",
    "9:0-10:00",
    "9:000-10:00",
    "+9:00-10:00",
    "9:+5-10:00",
    "9-10",
    "9.00-10.00",
    "9:00 - 10:00",
    "9:00-10:00-11:00",
    "9:00:00-10:00:00",
    "٩:00-10:00",
  )
  expect Span.read(text) is none
}

fn between(start: Str, end: Str) -> Span? { Span.read("{start}-{end}") }

expect not clash(between("9:00", "12:00"), between("12:00", "13:00"))
expect clash(between("9:00", "12:01"), between("12:00", "13:00"))
expect clash(between("10:00", "11:00"), between("9:00", "13:00"))
expect clash(none, between("9:00", "13:00")) and clash(none, none)

test "a limit reads back as it's shown" (limit: Limit) { expect Limit.read(limit.text()) == limit }
