// A temperature is a whole number of tenths of a degree. Nothing depends on the scale, so the
// limits leave room for any weather on Earth in Celsius or in Fahrenheit.
pub const coldest = -1500
pub const warmest = 1500
pub const one_degree = 10

pub type Temperature = Int where coldest <= it <= warmest

// Writes tenths of a degree as "3.5°", or as "4°" when the degree is whole.
pub fn degrees(tenths: Int) -> Text {
  sign = if tenths < 0 { "−" } else { "" }
  (whole, tenth) = (tenths.abs() / one_degree, tenths.abs() % one_degree)
  if tenth == 0 { "{sign}{whole}°" } else { "{sign}{whole}.{tenth}°" }
}

expect degrees(35) == "3.5°"
expect degrees(40) == "4°"
expect degrees(-4) == "−0.4°"
