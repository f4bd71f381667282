// SVG doesn't wrap text, and a piece's size has to be known before it's drawn. So these estimate
// widths, a little generously, from those of bold Arial.
import unicode

table letter_width(letter: Char) -> F64 {
  ' ' or '\u{a0}' or 'i' or 'j' or 'l' or 'I' or '.' or ',' or '/' or '\'' => 0.28
  'f' or 'r' or 't' or '(' or ')' or '-' or ':' or '·' => 0.39
  '"'                      => 0.48
  '0'..='9'                => 0.56
  'm' or 'w' or 'M' or 'W' => 0.95
  'a'..='z' or '+' or '='  => 0.61
  'A'..='Z'                => 0.76
  '\u{2190}'..='\u{2bff}' or '\u{1f000}'..='\u{1faff}' => 1.3  // Symbols and emoji.
  else                     => 1.0
}

pub fn width(text: Str, size: F64) -> F64 {
  var total = 0.0
  for letter in text.chars { total += letter_width(letter) }

  total * size
}

// The first line has `indent` less room than the others.
pub fn wrap(text: Str, size: F64, room: F64, indent: F64 = 0.0) -> List<Text> {
  wrap_phrases(text.words().list().map(word => Text(word)), size, room, indent: indent)
}

// Only a phrase that's wider than `room` is broken, and then between its letters.
pub fn wrap_phrases(phrases: [Text], size: F64, room: F64, indent: F64 = 0.0) -> List<Text> {
  var lines = List<Text>()
  for phrase in phrases {
    line_room = if lines.size == 1 { room - indent } else { room }
    if lines.last() is some(last) and width("{last} {phrase}", size) <= line_room {
      lines[lines.size - 1] += " {phrase}"
    } else {
      lines.append(break_word(phrase, size, room))
    }
  }

  lines
}

fn break_word(word: Str, size: F64, room: F64) -> List<Text> {
  var lines = List<Text>()
  for letter in unicode.graphemes(word) {
    if lines.last() is some(last) and width("{last}{letter}", size) <= room {
      lines[lines.size - 1] += letter
    } else {
      lines.push(letter)
    }
  }

  lines
}

expect wrap("11 22 33 4444444 5", 1.0, 3.0) == ["11 22", "33", "44444", "44 5"]
expect wrap("11 22 33 44", 1.0, 3.0, indent: 1.0) == ["11", "22 33", "44"]
expect wrap("", 1.0, 3.0).is_empty()
