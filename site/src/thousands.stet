// A browser that's set to English reads 10,523 as over ten thousand, which few Norwegians mean. The
// server only gets the number, so it's the field that has to refuse that.
import unicode

// Returns why the text is refused, for a field's `form-problem`, or none if it isn't.
pub fn problem(typed: Str) -> Text? {
  after_marks = typed.replace(",", ".").split('.').list()[1..].map(part => part.chars.list())
  if after_marks.any(chars => chars.size >= 3 and chars[..3].all(c => unicode.is_digit(c))) {
    return "Write at most two digits after a comma or point."
  }

  none
}

expect problem(each("10,523", "10.523", "1,234.50", "-1,000", "10,5230", "١٠,٥٢٣")) is not none
expect problem(each("", "10523", "10,52", "10.52 ", "10523.5", ".5", "10,")) is none
