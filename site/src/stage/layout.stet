// Where things are in the picture. These units are scaled to fit the canvas.
import ../rules/scarf { Scarf }
import ../rules/stash { longest_fringe }
import ./geometry { Point }
import ./road { Road }

pub data Area { left: F64, top: F64, width: F64, height: F64 }

pub data Layout {
  width: F64,
  height: F64,
  horizon: F64,
  scarf: Area,
  // How far the longest fringe is drawn from the scarf.
  fringe_room: F64,
  hoop: Point,
  hoop_radius: F64,
  hoop_label: Point,
  // Where the label is between the scarf and the road, yarn goes round it by this point.
  label_corner: Point? = none,
  road: Road,
  shelf: Area,
  shelf_tiers: Int,
}

pub const wide = Layout {
  width: 1200.0,
  height: 620.0,
  horizon: 240.0,
  scarf: Area { left: 44.0, top: 48.0, width: 1080.0, height: 140.0 },
  fringe_room: 120.0,
  hoop: Point(160.0, 392.0),
  hoop_radius: 124.0,
  hoop_label: Point(160.0, 562.0),
  road: Road { area: Area { left: 336.0, top: 296.0, width: 826.0, height: 152.0 }, lanes: 3 },
  shelf: Area { left: 300.0, top: 488.0, width: 880.0, height: 128.0 },
  shelf_tiers: 1,
}

pub const tall = Layout {
  width: 440.0,
  height: 788.0,
  horizon: 250.0,
  scarf: Area { left: 16.0, top: 34.0, width: 396.0, height: 66.0 },
  fringe_room: 48.0,
  hoop: Point(108.0, 214.0),
  hoop_radius: 80.0,
  hoop_label: Point(300.0, 160.0),
  label_corner: Point(428.0, 150.0),
  road: Road { area: Area { left: 30.0, top: 352.0, width: 380.0, height: 210.0 }, lanes: 4 },
  shelf: Area { left: 8.0, top: 600.0, width: 424.0, height: 186.0 },
  shelf_tiers: 2,
}

// A knitted stitch is wider than it's tall.
pub const row_height = 0.74

// The scarf floats across the sky with its first row on the left. A place on it is measured in
// rows along and stitches across.
pub data Drape { area: Area, stitch_size: F64, stitches: F64, fringe_reach: F64 }

const fringe_margin = 10.0

pub fn Layout.drape(self, scarf: Scarf) -> Drape {
  stitches = F64(scarf.gauge.stitches)

  // The fringe isn't to scale, since a short one has to show and a long one has to fit.
  fringe_reach = @fringe_room * (F64(scarf.gauge.fringe) / F64(longest_fringe)).sqrt()
  left = max(@scarf.left, fringe_reach + fringe_margin)
  right = min(@scarf.left + @scarf.width, @width - fringe_reach - fringe_margin)
  area = Area { ..@scarf, left, width: right - left }
  to_fit_length = area.width / (F64(scarf.rows.size) * row_height)
  Drape { area, stitch_size: min(to_fit_length, area.height / stitches), stitches, fringe_reach }
}

pub fn Drape.level(self) -> F64 { @area.top + @area.height / 2.0 }

pub fn Drape.sway(self) -> F64 { @area.height * 0.08 }

pub fn Drape.point(self, along: F64, across: F64) -> Point {
  x = along * row_height * @stitch_size
  middle = @level() + (x / @area.width * 9.0 + 0.6).sin() * @sway()
  Point(@area.left + x, middle + (across - @stitches / 2.0) * @stitch_size)
}

pub data Spot { along: F64, across: F64 }

// The place that's under a point, which may be off the scarf.
pub fn Drape.spot(self, point: Point) -> Spot {
  along = (point.x - @area.left) / (row_height * @stitch_size)
  Spot { along, across: (point.y - @point(along, 0.0).y) / @stitch_size }
}

// A ball's place on the shelf: where it rests, and how large it can be.
pub data Cubby { foot: Point, width: F64, radius: F64 }

const label_height = 40.0

pub fn Layout.cubby(self, at: Size, count: Size) -> Cubby {
  tiers = if count > 4 { @shelf_tiers } else { 1 }
  columns = count.ceil_div(tiers)
  (width, height) = (@shelf.width / F64(columns), @shelf.height / F64(tiers))
  foot = Point(
    @shelf.left + (F64(at % columns) + 0.5) * width,
    @shelf.top + F64(at / columns + 1) * height - label_height,
  )
  Cubby { foot, width, radius: min(width * 0.45, (height - label_height) * 0.42) }
}
