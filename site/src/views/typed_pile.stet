// Reads a length, a times sign and a count, as in "24.5*12".
import browser
import editing { Draft }
import unicode
import ../rules/pile { Count, Pile }
import ../rules/units { Length }

// It has a sign, and either side of that may be blank or mistyped.
pub data TypedPile { length: Length?, count: Count? }

pub fn TypedPile.pile(self) -> Pile? { Pile { length: try @length, count: try @count } }

// A field takes the decimal comma of the browser's language, which `locale` doesn't follow.
pub var has_decimal_comma = NumberFormat(navigator.language).format(0.5).contains(",")

// Returns none if there's no sign.
pub fn read_pile(typed: Str, has_comma: Bool) -> TypedPile? {
  plain = typed.chars.map(char => respelled(char, has_comma)).join("")
  (before, some(after)) = plain.cut('*') else return none
  var length = Draft<Length>.blank()
  editing.enter(edit length, unicode.trim(before))
  count = if unicode.trim(after).parse_digits(10) is some(number) { Count.of(number) } else { none }
  TypedPile { length: length.value(), count }
}

// A field does this for a number that stands alone, but not for one that's beside a sign.
fn respelled(char: Char, has_comma: Bool) -> Text {
  if unicode.digit_value(char) is some(digit) { return "{digit}" }
  match char {
    'x' | 'X' | '×' => "*"
    ',' if has_comma => "."
    '٫' | '．' => "."
    else => "{char}"
  }
}
