import unicode

// A single letter under a pile of accents can't be broken, whatever its width is taken to be.
test "wrapping fits every line in its room, and loses no letter" (parts: List<Text>, extra: u8) {
  (text, room) = (parts.join(" "), 10.0 + F64(extra))
  lines = wrap(text, 1.0, room)
  expect lines.all(line => width(line, 1.0) <= room or unicode.first_graphemes(line, 1) == line)
  expect lines.join("").replace(" ", "") == text.words().list().join("")
}
