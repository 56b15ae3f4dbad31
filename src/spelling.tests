test "a date in its normal spelling is left alone" {
  text = each("1850", "1850-03-04?", "185X", "1850-XX-XX", "-0044~", "1850%/..", "/1850", "")
  expect normalize(text) == text
}

expect normalize(" 1850-03-04\t") == "1850-03-04"
expect normalize("1850-03-xx") == "1850-03-XX"
expect normalize("1850 ?") == "1850?"
expect normalize("1850?? / 1851-02 ~ ") == "1850?/1851-02~"

test "uncertain and approximate together become %" {
  expect normalize(each("1850?~", "1850~?", "1850%?", "1850 ~ %")) == "1850%"
}

test "digits are never padded or joined up" {
  text = each("1850-3-4", "850", "18 50", "18?50", "1850-03-1 2", "1850?-03", "?1850")
  expect normalize(text) == text
}

test "normalizing twice changes nothing more" (choices: List<u8>) {
  alphabet = "1x-/ ?~%."
  var text = ""
  for choice in choices { text.push_char(Char(alphabet[Int(choice) % alphabet.size])) }
  expect normalize(normalize(text)) == normalize(text)
}
