// The metal's own two directions, which turn with it.
//
// A strand is one line of cells along an axis, so it's a row or a column. A cell's position is how
// far along its strand it is. Neither changes when the sheet is turned, as its rank and lane do.
import ./sheet { Index, column_count, index_of, row_count }

// A cell's number goes up by `along` to the next position, and by `across` to the next strand.
pub table Axis | strand_count: Int | position_count: Int | along: Int | across: Int {
  rows         | row_count         | column_count        | row_count  | 1
  columns      | column_count      | row_count           | 1          | row_count
}

pub fn Axis.cell_at(self, position: Int, strand: Int) -> Index {
  require 0 <= position < @position_count and 0 <= strand < @strand_count
  claim result == position * @along + strand * @across
  claim every at: Index {
    (at == result) == (@position_of(at) == position and @strand_of(at) == strand)
  }

  if self is :rows { index_of(position, strand) } else { index_of(strand, position) }
}

pub fn Axis.strand_of(self, at: Index) -> Int {
  if self is :rows { at % row_count } else { at / row_count }
}

pub spec fn Axis.position_of(self, at: Index) -> Int {
  if self is :rows { at / row_count } else { at % row_count }
}
