// Paints the road, which is a tape measure.
import browser
import ../rules/length { Units }
import ./geometry { Point }
import ./road { Road, marks }
import ./strokes { Pen, faint_ink, line, placed, shadow, stroke, write }

const half_width = 19.0

pub fn paint_road(pen: Pen, road: Road) {
  middle = List.filled_by(601, step => road.point(F64(step) / 600.0))
  line(pen, middle.map(point => point.moved(0.0, 3.0)), 2.0 * half_width + 2.0, shadow)
  line(pen, middle, 2.0 * half_width + 2.0, "#b9a988")
  stroke(pen, 2.0 * half_width, "#fffaf0")
}

pub fn paint_marks(pen: Pen, road: Road, length: Size, units: Units) {
  for mark in marks(F64(length) / F64(units.long_size)) {
    depth = if mark.distance is none { 3.0 } else { 6.0 }
    ends = [
      road.point(mark.share, aside: -half_width),
      road.point(mark.share, aside: depth - half_width),
    ]
    line(pen, ends, 1.0, faint_ink)
    distance = mark.distance else continue
    placed(pen, road.point(mark.share, aside: -5.5), road.slope(mark.share), 0.9, () => {
      write(pen, "{distance} {units.long}", Point(0.0, 0.0), :note)
    })
  }
}
