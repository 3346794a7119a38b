// How many whole rows a yarn can knit if it has to fringe neither end of the scarf, one, or both.
// A count is below zero if there isn't even enough for the fringe.
pub data Supply { rows: Size, with_one_end: Int, with_both_ends: Int }
  where with_both_ends <= with_one_end <= rows

pub type EndCount = Int where 0 <= it <= 2

// So many rows, whichever ends it has.
pub fn Supply.new(rows: Size) -> Supply {
  Supply { rows, with_one_end: rows, with_both_ends: rows }
}

pub fn Supply.rows_with(self, ends: EndCount) -> Int {
  match ends {
    0 => @rows
    1 => @with_one_end
    else => @with_both_ends
  }
}

pub spec fn Supply.is_within(self, more: Supply) -> Bool {
  @rows <= more.rows
    and @with_one_end <= more.with_one_end
    and @with_both_ends <= more.with_both_ends
}
