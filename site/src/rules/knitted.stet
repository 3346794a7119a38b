// Changes how many rows she has knitted. A knitted row is saved as the id of its yarn.
import ./scarf { Scarf }

pub type Miscount = negative | no_scarf | past_the_end(rows: Size)

pub fn recount(knitted: [Int], count: Int, shown: Scarf?) -> List<Int> {
  claim succeeds
    == (0 <= count <= knitted.size or shown is some(scarf) and 0 <= count <= scarf.rows.size)

  // A row that was knitted keeps its yarn, and a new one takes the yarn that's shown.
  claim if succeeds {
    result.size == count and every row, id in result {
      if row < knitted.size {
        id == knitted[row]
      } else {
        shown is some(scarf) and id == scarf.yarns[scarf.rows[row]].id
      }
    }
  }

  if count < 0 { fail Miscount.negative }
  if count <= knitted.size { return knitted[..count] }
  scarf = shown else fail Miscount.no_scarf
  if count > scarf.rows.size { fail Miscount.past_the_end(scarf.rows.size) }
  List.filled_by(count, row => knitted.get(row) else scarf.yarn_of(row).id)
}

pub fn Miscount.message(self) -> Text {
  match self {
    :negative => "The count of knitted rows can’t be below 0."
    :no_scarf => "More rows can only be marked as knitted while there’s a scarf."
    :past_the_end(rows) => "The scarf has only {rows.with_noun("row", "rows")}."
  }
}
