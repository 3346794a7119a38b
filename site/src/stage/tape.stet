// Paints the road, which is a tape measure.
import browser
import ../rules/length { Units }
import ./geometry { Point }
import ./road { Road, marks }
import ./strokes { Pen, faint_ink, line, paper, placed, shadow, stroke, write }

const half_width = 19.0

// The loose end's button rests on the start of the road, so that number is on a tab below it.
pub const tab_aside = -29.0

pub fn paint_road(pen: Pen, road: Road) {
  middle = List.filled_by(601, step => road.point(F64(step) / 600.0))
  line(pen, middle.map(point => point.moved(0.0, 3.0)), 2.0 * half_width + 2.0, shadow)
  line(pen, middle, 2.0 * half_width + 2.0, "#b9a988")
  stroke(pen, 2.0 * half_width, "#fffaf0")
}

pub fn paint_marks(pen: Pen, road: Road, length: Size, units: Units) {
  for mark in marks(F64(length) / F64(units.long_size)) {
    depth = if mark.distance is none { 3.0 } else { 6.0 }
    ends = [
      road.point(mark.share, aside: -half_width),
      road.point(mark.share, aside: depth - half_width),
    ]
    line(pen, ends, 1.0, faint_ink)
    distance = mark.distance else continue
    aside = if distance == 0.0 { tab_aside } else { -5.5 }
    placed(pen, road.point(mark.share, aside: aside), road.slope(mark.share), 0.9, () => {
      if distance == 0.0 { paint_tab(pen) }
      write(pen, "{distance} {units.long}", Point(0.0, 0.0), :note)
    })
  }
}

fn paint_tab(pen: Pen) {
  line(pen, [Point(-8.0, 0.0), Point(8.0, 0.0)], 20.0, "#b9a988")
  stroke(pen, 18.0, paper)
}
