// Reads the numbers that a field doesn't read by itself.
import browser
import unicode

// A field takes the decimal comma of the browser's language, which `locale` doesn't follow.
pub var has_decimal_comma = NumberFormat(navigator.language).format(0.5).contains(",")

// Spells a number's digits and marks as a program would.
pub fn respelled(typed: Str, has_comma: Bool) -> Text {
  typed.chars.map(char => plain_char(char, has_comma)).join("")
}

fn plain_char(char: Char, has_comma: Bool) -> Text {
  if unicode.digit_value(char) is some(digit) { return "{digit}" }
  match char {
    ',' if has_comma => "."
    '٫' | '．' => "."
    '−' => "-"
    else => "{char}"
  }
}

// A field that takes three decimals refuses 24,855, in case its comma is a thousands separator.
// So its `on.input` puts its draft through this. Where the comma is the decimal mark, the draft
// then has the number, and still shows what was typed.
//
// `enter` is always `editing.enter`. It's passed in since no function can take just any Draft.
pub fn with_decimal_comma<D: Owned>(take draft: D, typed: Str, enter: fn(edit D, Str, Str?)) -> D {
  if not @has_decimal_comma or not typed.has(',') { return draft }
  plain = respelled(unicode.trim(typed), true)
  if plain.to_float() is not none { enter(edit draft, plain, typed) }
  draft
}
