import ../rules/units { Length, Units, Weight, hundredths_text }

test "a weight may have its thousands marked" {
  expect whole(each("12500", "12,500", " 12 500 ")) == 12_500
}

test "a weight that might be in tonnes is refused" {
  expect whole(each("12.5", "12,5", "12.500", "0,500", "1250,000", "12 t")) is none
}

test "a length may have either decimal mark" {
  expect hundredths(each("6.5", "6,5", "6.50", " 06.5")) == 650
  expect hundredths(".05") == 5 and hundredths("6.") == 600
}

test "a bare number is never rounded, and has no feet and inches" {
  expect hundredths(each("6.499", "1,000", "20'6", "20 6", "1.2.3")) is none
}

test "other text is no number" {
  text = each("", " ", ".", ",", "-1", "+1", "1e3", "ten", "99999999999999999999999")
  expect whole(text) is none and hundredths(text) is none
}

test "what the page writes, it reads back" (steps: Length, weight: Weight) {
  expect hundredths(hundredths_text(steps)) == steps
  expect whole(weight.with_commas()) == weight
}

test "every length is read back as it's written" {
  for number in 1..=99_999 { expect hundredths(hundredths_text(number)) == number }
}

test "a bare number is that many meters or feet, from 0.01 to 999.99" {
  (units, hundredth) = each((Units.metric, 10_000), (Units.us, 3048))
  for number in 0..=100_000 {
    micrometers = length(hundredths_text(number), units).map(it => it * units.micrometers)
    expect micrometers == (if 1 <= number <= 99_999 { some(number * hundredth) } else { none })
  }
}

// The proofs about the form stop at these readers, so each is compared with a plain model.
// A weight is plain digits, or else is spelled just as its number would be with thousands marked.
fn model_whole(text: Str) -> Int? {
  typed = text.trim()
  var number = 0
  for byte in typed.bytes {
    if byte.to_digit(10) is some(digit) { number = number * 10 + digit }
  }

  is_plain = not typed.is_empty() and typed.bytes.all(byte => byte.is_digit())
  if is_plain or typed.replace(" ", ",") == number.with_commas() { number } else { none }
}

// A length's digits are worth 10 and then 1 after its decimal mark, and there's no place after
// that.
fn model_hundredths(text: Str) -> Int? {
  var number = 0, worth = 100
  for byte in text.trim().bytes {
    match byte.to_digit(10) {
      some(digit) if worth == 100 => number = number * 10 + Int(digit) * 100
      some(digit) if worth > 0 => {
        number += Int(digit) * worth
        worth /= 10
      }
      none if worth == 100 and byte is '.' | ',' => worth = 10
      else => return none
    }
  }

  if text.bytes.any(byte => byte.is_digit()) { number } else { none }
}

fn all_texts(keys: [Str], longest: Int) -> List<Text> {
  var texts: List<Text> = [""]
  for _ in 0..longest {
    texts = texts.flat_map(text => keys.map(key => "{text}{key}"))
    texts.push("")
  }

  texts
}

test "every short text is read as a plain model reads it" {
  for text in all_texts(["0", "7", ",", ".", " ", "-"], 6) + all_texts(["0", "3", ","], 10) {
    expect (text, whole(text), hundredths(text))
      == (text, model_whole(text), model_hundredths(text))
  }
}

// A foot is 304,800 micrometers, and an inch is 25,400.
fn micrometers_in(text: Str) -> Int? { (try length(text, :us)) * Units.us.micrometers }

test "13.75 ft may be written in any of the forms, but only in a job in feet" {
  text = each(
    `13' 9"`,
    `13'9"`,
    `13'-9"`,
    `13' 9`,
    "13'-9",
    "13 ft 9 in",
    "13 FT 9 IN",
    "13ft9",
    `13’ 9”`,
    `13‘ 9“`,
    "13′ 9\u{2033}",
    ` 13 ' - 09 " `,
    "13' 9 in",
    "13\u{a0}ft\u{2009}9\u{a0}in",
    `165"`,
    "165 In",
    "13.75 ft",
    "13,75'",
  )
  expect micrometers_in(text) == 4_191_000 and length(text, :metric) is none
}

test "nothing else is guessed at" {
  text = each(
    `13' 12"`,
    `13.5' 3"`,
    `13.0' 3"`,
    `13' 9.5"`,
    `13' 9 1/2"`,
    "13 9",
    "13-9",
    `13 9"`,
    `13-9"`,
    `9" 13'`,
    "13' 9'",
    "13' 9''",
    `13' 9""`,
    `13' "`,
    "13'-",
    `' 9"`,
    `-9"`,
    `-13' 9"`,
    `13'--9"`,
    `13' +9"`,
    `13' 1 1"`,
    `30.5"`,
    `1,200"`,
    "1,000'",
    "13.755 ft",
    "13 feet",
    "13 f t",
    "13 m",
    "'",
    "in",
    "99999999999999999999999'",
    `99999999999999999999999"`,
    `99999999999999999999999' 1"`,
  )
  expect length(text, :us) is none
}

test "the limits are the same in feet and inches" {
  expect length(each(`0' 0"`, "0'", `0"`, "1000'", `1000' 0"`, `12000"`), :us) is none
  expect length("0.01'", :us) == length("0.01", :us) and length("999.99 ft", :us) == 299_997
}

test "every whole number of inches is read exactly, and is one length however it's written" {
  for inches in 1..12_000 {
    for text in ["{inches}\"", "{inches / 12}' {inches % 12}\"", "{inches / 12} ft {inches % 12}"] {
      expect micrometers_in(text) == inches * 25_400
    }

    if inches % 3 == 0 {
      expect micrometers_in("{F64(inches) / 12.0}") == inches * 25_400
    }
  }
}

// Splits a text into its numbers and its marks, and looks their order up among README.md's forms.
fn model_micrometers(text: Str) -> Int? {
  spaced = text.replace("'", " ' ").replace(`"`, ` " `).replace("-", " - ")
  micrometers = match spaced.words().list() {
    [feet] | [feet, "'"] => (try model_hundredths(feet)) * 3048
    [inches, "\""] => (try inches.parse_digits(10)) * 25_400
    [feet, "'", inches]
        | [feet, "'", inches, "\""]
        | [feet, "'", "-", inches]
        | [feet, "'", "-", inches, "\""] => {
      if (try inches.parse_digits(10)) > 11 { return none }
      (try feet.parse_digits(10)) * 304_800 + (try inches.parse_digits(10)) * 25_400
    }
    else => return none
  }

  if 0 < micrometers < 1000 * 304_800 { micrometers } else { none }
}

test "every short text in feet is read as a plain model reads it, with marks or with letters" {
  set_time_limit(2m)
  for text in all_texts(["1", "2", ".", " ", "-", "'", `"`], 6) {
    in_letters = text.replace("'", "Ft").replace(`"`, "iN")
    expected = model_micrometers(text)
    expect (text, micrometers_in(text), micrometers_in(in_letters)) == (text, expected, expected)
  }
}
