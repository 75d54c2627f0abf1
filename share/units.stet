// Names and distances, as the office and the handhelds both write them.

const name_characters = ascii_set_where(c => c is 'a'..='z' | 'A'..='Z' | '0'..='9' | '-' | '_')

// The name of a trip, a station, a conductor or a coach.
pub type Name = Text where is_name(it), "must be 1 to 24 letters, digits, dashes or underscores"

fn is_name(text: Str) -> Bool {
  1 <= text.size <= 24 and text.bytes.all(byte => name_characters.has(byte))
}

// A distance from the start of the line. The longest real line is 9,289 km.
pub type Meters = Int where 0 <= it <= 10_000_000
pub type Kilometers = Decimal(3) where 0 <= it <= 10_000

pub fn meters(distance: Kilometers) -> Meters { distance.units }

expect is_name("12951-mon") and not is_name("") and not is_name("../x") and not is_name("a b")
expect meters(12.5) == 12_500
