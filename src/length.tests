fn problem(text: Str) -> Text {
  _ = parse(text, 25) catch e { return e.message }
  "none"
}

expect parse("450", 30) == 450 and parse("1", 30) == 1 and parse("65535", 30) == 65_535
expect parse("15s", 30) == 450 and parse("7.5s", 24) == 180 and parse("0.04s", 25) == 1
expect describe(1, 30) == "1 frame (0.03s)" and describe(300, 30) == "300 frames (10s)"
expect describe(1800, 30) == "1800 frames (60s)"

test "a length is never rounded or guessed at" {
  expect problem("7.5s") == "7.5s isn't a whole number of frames at 25 frames a second"

  garbled = each("", "s", "7.5", "15m", "15 s")
  expect problem(garbled)
    == "\"{garbled}\" isn't a length: write frames, as in 450, or seconds, as in 15s"
}

test "a length has to fit the format" {
  text = each("0", "-3", "0s", "65536", "2622s", "9223372036854775807", "9223372036854775s")
  expect problem(text) == "{text} is outside the 1 to 65535 frames that a file can hold"
}
