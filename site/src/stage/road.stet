// The road winds down the meadow in lanes, starting at the top right. It's exactly as long as the
// scarf's yarn, and a place on it is a share of that, from 0 to 1.
import math { pi }
import ./geometry { Point }
import ./layout { Area }

pub data Road { area: Area, lanes: Int }

fn Road.bend_radius(self) -> F64 { @area.height / F64(@lanes - 1) / 2.0 }

fn Road.straight(self) -> F64 { @area.width - 2.0 * @bend_radius() }

pub fn Road.length(self) -> F64 {
  F64(@lanes) * @straight() + F64(@lanes - 1) * pi * @bend_radius()
}

// `aside` is a distance to the traveler's right.
pub fn Road.point(self, share: F64, aside: F64 = 0.0) -> Point {
  (radius, straight) = (@bend_radius(), @straight())
  lane = (share * @length() / (straight + pi * radius)).floor().clamp(0.0, F64(@lanes - 1))
  into_lane = share * @length() - lane * (straight + pi * radius)
  turn = if lane == F64(@lanes - 1) { 0.0 } else { max(into_lane - straight, 0.0) / radius }
  direction = if lane.floor_mod(2.0) == 0.0 { -1.0 } else { 1.0 }
  reach = radius - direction * aside
  x = @area.left
    + @area.width / 2.0
    + direction * (into_lane - turn * radius - straight / 2.0 + reach * turn.sin())
  y = @area.top + (2.0 * lane + 1.0) * radius - reach * turn.cos()
  Point(x, y + 6.0 * (x / 100.0).sin())
}

// The angle of the road, turned if need be so that writing along it isn't upside down.
pub fn Road.slope(self, share: F64) -> F64 {
  (here, ahead) = (@point(share), @point(share + 0.0005))
  ((ahead.y - here.y).atan2(ahead.x - here.x) + pi / 2.0).floor_mod(pi) - pi / 2.0
}

pub fn Road.nearest_share(self, point: Point) -> F64 {
  shares = List.filled_by(2001, step => F64(step) / 2000.0)
  shares.min_by(share => @point(share).distance_to(point)) else 0.0
}

// A mark on the road. Every fifth one is numbered.
pub data Mark { share: F64, distance: F64? }

const most_numbers = 20.0

// The marks along a road of so many meters or yards.
pub fn marks(length: F64) -> List<Mark> {
  power = (10.0).pow((length / most_numbers).log10().floor())
  step =
    power * ([1.0, 2.0, 5.0].first_where(it => length / (it * power) <= most_numbers) else 10.0)
  count = (length / step * 5.0 + 0.000001).floor().to_int_clamped(low: 0)
  List.filled_by(count + 1, at => {
    distance = (F64(at) * step / 5.0).round_to(6)
    Mark { share: distance / length, distance: if at % 5 == 0 { distance } else { none } }
  })
}
