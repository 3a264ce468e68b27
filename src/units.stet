// The mill's names and measures. Every length is a whole number of millimeters.

pub const meter = 1_000

// No loom weaves 10 km in one piece.
pub const longest_cloth = 10_000 * meter

pub type Length = Int where 1 <= it <= longest_cloth
pub type Position = Int where 0 <= it <= longest_cloth

pub type Note = Text where it.size <= 500

// What the mill writes on a loom, a roller, a cloth or a roll. It's safe to put in a path.
pub type Label = Text
  where is_label(it),
    "must be up to 64 letters, digits, dots, hyphens or underscores, and begin with a letter or a digit"

// The mill's own word for a kind of fault. Capitals are refused, so that "Hole" can't miss the
// penalty for "hole".
pub type FaultKind = Text
  where is_label(it) and it == it.lower_ascii(), "must be a label in lower case, such as broken_end"

fn is_label(text: Str) -> Bool {
  first = text.get(0) else return false
  text.size <= 64
    and (first.is_letter() or first.is_digit())
    and text.bytes.all(c => c.is_letter() or c.is_digit() or c is '.' | '-' | '_')
}

expect is_label("L-12.a_3") and is_label("7") and is_label("a".repeat(64))
expect ["", "..", "a/b", "a b", "a".repeat(65)].all(text => not is_label(text))
