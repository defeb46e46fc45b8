// A group of cattle that's kept together.
import ./geometry { Point }

pub type Head = Int where 1 <= it <= 999_999
pub type Number = Size where it >= 1

// A count or a limit that's being typed, with one more digit. Returns none if it would start with
// 0, or be too large.
pub fn with_digit(typed: Head?, digit: Int) -> Head? { Head.of(10 * (typed else 0) + digit) }

pub fn without_last_digit(typed: Head?) -> Head? { Head.of((try typed) / 10) }

// The animals may be anywhere that they can walk to from `spot`.
pub data Group { number: Number, head: Head, spot: Point }

// Groups go by letters, since gates go by numbers: A to Z, and then AA, AB and so on.
pub fn Group.name(self) -> Text {
  var name = "", rest: Int = @number
  while rest > 0 {
    name = "{Char(u8((rest - 1) % 26) + 'A')}{name}"
    rest = (rest - 1) / 26
  }

  name
}

test "names carry on after Z" {
  names = [1, 26, 27, 53].map(number => Group { number, head: 1, spot: Point(0, 0) }.name())
  expect names.join(" ") == "A Z AA BA"
}
