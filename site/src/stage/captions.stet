// The words that go with a scene.
import ./scene { Scene }
import ./timeline { finished, sorted, unraveled, wound }

pub fn caption(scene: Scene) -> Text {
  (scarf, position) = (scene.scarf, scene.position)
  whole = scene.units.show(scarf.strand_length())
  if position < finished {
    return "Knitting row {scene.needle().row + 1} of {scarf.rows.size}"
  }

  if position == finished {
    rows = scarf.rows.size.with_noun("row", "rows")
    return "{rows}, {scarf.stitch_count().with_commas()} stitches, {whole} of yarn"
  }

  on_road = scene.units.show(List.filled_by(scarf.yarns.size, yarn => scene.on_road(yarn)).sum())
  if position <= unraveled { return "Unraveled {on_road} of {whole}" }
  if position <= sorted { return "Sorting {whole} by color" }
  if position < wound { "Winding, with {on_road} to go" } else { "All {whole} wound back" }
}

// What's written under a yarn's ball.
pub fn tally(scene: Scene, yarn: Size) -> Text {
  if scene.position <= finished { return "{scene.units.show(scene.in_ball(yarn))} left" }
  if scene.position <= sorted { return "{scene.units.show(scene.on_road(yarn))} pulled" }
  "{scene.units.show(scene.in_ball(yarn))} ball"
}

// A title and a detail, for what the hoop shows.
pub fn hoop_label(scene: Scene) -> (Text, Text) {
  if scene.position >= unraveled { return ("The whole year", "as one strand") }
  row = scene.row_in_hoop()
  (
    "{scene.year.name_of(row)}, {scene.year.reading_of(row)}",
    "row {row + 1}, in {scene.scarf.yarn_of(row).label()}",
  )
}
