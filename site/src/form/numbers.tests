import ../rules/units { Length, Units, Weight, hundredths_text }

test "a weight may have its thousands marked" {
  expect whole(each("12500", "12,500", " 12 500 ")) == 12_500
}

test "a weight that might be in tonnes is refused" {
  expect whole(each("12.5", "12,5", "12.500", "0,500", "1250,000", "12 t")) is none
}

test "a length may have either decimal mark" {
  expect hundredths(each("6.5", "6,5", "6.50", " 06.5")) == 650
  expect hundredths(".05") == 5 and hundredths("6.") == 600
}

test "a length is never rounded, and feet and inches aren't guessed at" {
  expect hundredths(each("6.499", "1,000", "20'6", "20 6", "1.2.3")) is none
}

test "other text is no number" {
  text = each("", " ", ".", ",", "-1", "+1", "1e3", "ten", "99999999999999999999999")
  expect whole(text) is none and hundredths(text) is none
}

test "what the page writes, it reads back" (steps: Length, weight: Weight) {
  expect hundredths(hundredths_text(steps)) == steps
  expect whole(weight.with_commas()) == weight
}

test "every length is read back as it's written" {
  for number in 1..=99_999 { expect hundredths(hundredths_text(number)) == number }
}

test "a bare number is the length that it always was, within the same limits" {
  (units, hundredth) = each((Units.metric, 10_000), (Units.us, 3048))
  for number in 0..=100_000 {
    micrometers = length(hundredths_text(number), units).map(it => it * units.micrometers)
    expect micrometers == (if 1 <= number <= 99_999 { some(number * hundredth) } else { none })
  }
}

// The proofs about the form stop at these two readers, so each is compared with a plain model.
// A weight is plain digits, or else is spelled just as its number would be with thousands marked.
fn model_whole(text: Str) -> Int? {
  typed = text.trim()
  var number = 0
  for byte in typed.bytes {
    if byte.to_digit(10) is some(digit) { number = number * 10 + digit }
  }

  is_plain = not typed.is_empty() and typed.bytes.all(byte => byte.is_digit())
  if is_plain or typed.replace(" ", ",") == number.with_commas() { number } else { none }
}

// A length's digits are worth 10 and then 1 after its decimal mark, and there's no place after
// that.
fn model_hundredths(text: Str) -> Int? {
  var number = 0, worth = 100
  for byte in text.trim().bytes {
    match byte.to_digit(10) {
      some(digit) if worth == 100 => number = number * 10 + Int(digit) * 100
      some(digit) if worth > 0 => {
        number += Int(digit) * worth
        worth /= 10
      }
      none if worth == 100 and byte is '.' | ',' => worth = 10
      else => return none
    }
  }

  if text.bytes.any(byte => byte.is_digit()) { number } else { none }
}

fn all_texts(keys: [Str], longest: Int) -> List<Text> {
  var texts: List<Text> = [""]
  for _ in 0..longest {
    texts = texts.flat_map(text => keys.map(key => "{text}{key}"))
    texts.push("")
  }

  texts
}

test "every short text is read as a plain model reads it" {
  for text in all_texts(["0", "7", ",", ".", " ", "-"], 6) + all_texts(["0", "3", ","], 10) {
    expect (text, whole(text), hundredths(text))
      == (text, model_whole(text), model_hundredths(text))
  }
}
