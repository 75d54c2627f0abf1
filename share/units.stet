// Names and distances, as the office and the handhelds both write them.

const name_characters = ascii_set_where(c => c is 'a'..='z' | 'A'..='Z' | '0'..='9' | '-' | '_')

// The name of a trip, a station, a conductor or a coach.
pub type Name = Text where is_name(it), "must be 1 to 24 letters, digits, dashes or underscores"

fn is_name(text: Str) -> Bool {
  1 <= text.size <= 24 and text.bytes.all(byte => name_characters.has(byte))
}

// A distance from the start of the line. The longest real line is 9,289 km.
pub type Meters = Int where 0 <= it <= 10_000_000
pub type Kilometers = Decimal(3) where 0 <= it <= 10_000

pub fn meters(distance: Kilometers) -> Meters { distance.units }

// Reads kilometers with any number of places, to the nearest meter.
pub fn read_position(text: [u8]) -> Meters? {
  km = try text.trim().to_float()
  Meters.of(try (km * 1_000.0).round().to_int())
}

expect is_name("12951-mon") and not is_name("") and not is_name("../x") and not is_name("a b")
expect meters(12.5) == 12_500
expect read_position("12.3456\r") == 12_346
expect ["", "-1", "10001", "nan", "1e99"].all(text => read_position(text) is none)
