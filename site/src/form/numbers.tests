import ../rules/units { Length, Weight, hundredths_text }

test "a weight may have its thousands marked" {
  expect whole(each("12500", "12,500", " 12 500 ")) == 12_500
}

test "a weight that might be in tonnes is refused" {
  expect whole(each("12.5", "12,5", "12.500", "0,500", "1250,000", "12 t")) is none
}

test "a length may have either decimal mark" {
  expect hundredths(each("6.5", "6,5", "6.50", " 06.5")) == 650
  expect hundredths(".05") == 5 and hundredths("6.") == 600
}

test "a length is never rounded, and feet and inches aren't guessed at" {
  expect hundredths(each("6.499", "1,000", "20'6", "20 6", "1.2.3")) is none
}

test "other text is no number" {
  text = each("", " ", ".", ",", "-1", "+1", "1e3", "ten", "99999999999999999999999")
  expect whole(text) is none and hundredths(text) is none
}

test "what the page writes, it reads back" (length: Length, weight: Weight) {
  expect hundredths(hundredths_text(length)) == length
  expect whole(weight.with_commas()) == weight
}
