import time

pub type HaulNumber = Int where 1 <= it <= 99_999, "Enter a whole number from 1 to 99,999."
pub type Minutes = Int where 1 <= it <= 1440, "Enter whole minutes, from 1 to 1,440."
pub type Depth = Int where 0 <= it <= 11_000, "Enter whole meters, from 0 to 11,000."
pub type Degrees = Decimal(6)
pub type Latitude = Degrees where -90 <= it <= 90, "Enter degrees from -90 to 90."
pub type Longitude = Degrees where -180 <= it <= 180, "Enter degrees from -180 to 180."

// Only the number is required, since the rest often comes down from the bridge later.
pub data Haul {
  number: HaulNumber,
  station: Text = "",
  date: time.Date? = none,
  start: time.TimeOfDay? = none,
  minutes: Minutes? = none,
  depth: Depth? = none,
  latitude: Latitude? = none,
  longitude: Longitude? = none,
  gear: Text = "",
  notes: Text = "",
}

// Gives a position such as "57.512°N 1.250°W", or as much of one as is known.
pub fn Haul.position(self) -> Text {
  parts = [@latitude.map(it => bearing(it, "N", "S")), @longitude.map(it => bearing(it, "E", "W"))]
  parts.filter_map(part => part).join(" ")
}

fn bearing(degrees: Degrees, positive: Str, negative: Str) -> Text {
  "{F64(degrees).abs().to_fixed(3)}°{if degrees < 0 { negative } else { positive }}"
}

expect Haul { number: 1, latitude: 57.5121, longitude: -1.25 }.position() == "57.512°N 1.250°W"
expect Haul { number: 1, latitude: -41 }.position() == "41.000°S"
expect Haul { number: 1 }.position() == ""
