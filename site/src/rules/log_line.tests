test "a range can be written in many ways" {
  text = each(
    "1:05-1:30 Ana Li speaks",
    "[1:05 – 1:30] Ana Li: speaking",
    "00:01:05 --> 00:01:30\tAna Li\tspoke about why she left",
    `1:05,1:30,"Ana Li",Speaks`,
    "\u{feff}1:05 to 1:30 Ana Li is talking.",
  )

  expected = Entry { line: 3, at: 65_000, until: 90_000, person: "Ana Li", verb: :speaks }
  expect parse(text, 3) == expected
}

test "each verb is understood" {
  expect parse("0:01 Jo-Ann has joined the meeting", 1).verb == :joins
  expect parse("0:01 Jo-Ann has joined the meeting", 1).person == "Jo-Ann"
  expect parse("0:01 Zoë left", 1).verb == :leaves
  expect parse("0:01 Zoë started screen sharing", 1).verb == :shares
  expect parse("0:01 Zoë stopped sharing", 1).verb == :stops_sharing
  expect parse("0:01 Zoë stops talking", 1).verb == :stops_speaking
  expect parse("0:01 Recording started", 1).verb == :recording_starts
  expect parse("0:01 recording ends", 1).verb == :recording_ends
}

test "a line that can't be read says what it lacks" {
  expect parse(each("Ana joins", "1:75 Ana joins", "0:01 0:02 0:03 Ana joins"), 1) fails :no_time
  expect parse(each("0:01", "0:01 joins", "0:01 Ana waves", "0:01 Ana stops"), 1) fails :no_verb
  expect parse("0:01-0:05 Ana leaves", 1) fails :needs_one_time
}

test "no line causes a panic" (text: Text) {
  _ = parse("{each("", "0:01 ")}{text}", 1) catch _ { return }
}
