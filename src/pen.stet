// A pen that has been given a name, and perhaps a head limit.
import ./geometry { Point }
import ./group { Head }

const max_name_length = 12

pub type Name = Text where is_name(it), "a name is 1 to 12 letters, digits or hyphens"

// The pen is the area that `spot` is in.
pub data Pen { name: Name, spot: Point, limit: Head? = none }

fn is_name(text: Str) -> Bool {
  1 <= text.size <= max_name_length
    and text.bytes.all(byte => byte.is_letter() or byte.is_digit() or byte == '-')
}

// The name so far, once one more character has been typed. One that it can't take is ignored.
pub fn with_char(typed: Name?, char: Char) -> Name? { Name.of("{typed else ""}{char}") else typed }

pub fn without_last_char(typed: Name?) -> Name? {
  name = try typed
  Name.of(name.first_bytes(name.size - 1))
}

pub fn Pen.is_called(self, name: Str) -> Bool { @name.equals_no_case_ascii(name) }

pub fn Pen.has_room_for(self, head: Head) -> Bool {
  if @limit is some(limit) { head <= limit } else { true }
}

// What a space or a gate with these pens is called, such as "X/Y".
pub fn title(pens: [Pen]) -> Text? {
  if pens.is_empty() { none } else { pens.map(pen => pen.name).join("/") }
}

// If a space with these pens has a limit, and it's less than `head`, returns that limit.
pub fn exceeded_limit(pens: [Pen], head: Head) -> Int? {
  if pens.is_empty() or pens.any(pen => pen.limit is none) { return none }
  limit = pens.sum(pen => Int(pen.limit else 0))
  if head > limit { limit } else { none }
}

test is_name {
  "Sick-2"        => true
  "123456789012"  => true
  "1234567890123" => false
  ""              => false
  "X/Y"           => false
  "a b"           => false
  "é"             => false
}
