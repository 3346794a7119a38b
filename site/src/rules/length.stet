// Lengths are whole micrometers, in which both meters and yards are exact. So a ball that's just
// long enough is never lost to rounding.
pub const meter = 1_000_000
pub const centimeter = 10_000

pub table Units | long: Str | long_size: Int | short: Str | short_size: Int {
  meters        | "m"       | meter          | "cm"       | centimeter
  yards         | "yd"      | 914_400        | "in"       | 25_400
}

// Writes a length to the nearest tenth, as in "41.3 m".
pub fn Units.show(self, length: Size) -> Text {
  tenths = @nearest_tenths(length)
  "{(tenths / 10).with_commas()}.{tenths % 10} {@long}"
}

fn Units.nearest_tenths(self, length: Size) -> Int {
  spec tenth = if self == :meters { 100_000 } else { 91_440 }
  claim -tenth < 2 * (result * tenth - length) <= tenth

  (length * 10 + @long_size / 2) / @long_size
}

// An amount is the number in a field, in some unit.
pub fn from_amount(amount: F64, unit_size: Int) -> Int {
  (amount * F64(unit_size)).round().to_int_clamped()
}

pub fn to_amount(length: Size, unit_size: Int) -> F64 { (F64(length) / F64(unit_size)).round_to(2) }

expect Units.meters.show(41_250_000) == "41.3 m"
expect Units.yards.show(1000 * meter) == "1,093.6 yd"
expect from_amount(1.25, Units.yards.short_size) == 31_750
expect to_amount(meter, Units.yards.long_size) == 1.09
