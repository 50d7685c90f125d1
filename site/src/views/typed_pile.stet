// Reads a length, a times sign and a count, as in "24.5*12".
import editing { Draft }
import unicode
import ../rules/pile { Count, Pile }
import ../rules/units { Length }
import ./typed_number { respelled }

// It has a sign, and either side of that may be blank or mistyped.
pub data TypedPile { length: Length?, count: Count? }

pub fn TypedPile.pile(self) -> Pile? { Pile { length: try @length, count: try @count } }

// Returns none if there's no sign.
pub fn read_pile(typed: Str, has_comma: Bool) -> TypedPile? {
  plain = respelled(typed, has_comma).replace("x", "*").replace("X", "*").replace("×", "*")
  (before, some(after)) = plain.cut('*') else return none
  var length = Draft<Length>.blank()
  editing.enter(edit length, unicode.trim(before))
  count = if unicode.trim(after).parse_digits(10) is some(number) { Count.of(number) } else { none }
  TypedPile { length: length.value(), count }
}
