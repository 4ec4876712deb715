// The ways that the sheet can lie on the bench.
//
// Its columns and rows belong to the metal, and turn with it. Ranks and lanes belong to the bench:
// ranks are counted from the left, in the order that they meet the rollers, and lanes from the
// back. Code that follows the metal instead goes by strands and positions, from axis.stet.
import ./axis { Axis }
import ./sheet { Index, column_count, index_of, row_count }

// Each is a quarter turn clockwise from the one before. `axis` is what runs from left to right.
pub table Lie    | axis: Axis {
  unturned       | :rows
  quarter        | :columns
  half           | :rows
  three_quarters | :columns
}

pub table turned(lie: Lie) -> Lie {
  :unturned       => :quarter
  :quarter        => :half
  :half           => :three_quarters
  :three_quarters => :unturned
}

pub fn Lie.rank_count(self) -> Int {
  if @axis is :rows { column_count } else { row_count }
}

pub fn Lie.lane_count(self) -> Int {
  if @axis is :rows { row_count } else { column_count }
}

pub fn Lie.cell_at(self, rank: Int, lane: Int) -> Index {
  require 0 <= rank < @rank_count() and 0 <= lane < @lane_count()
  claim every at: Index {
    (at == result) == (@rank_of(at) == rank and @lane_of(at) == lane)
  }

  (column, row) = @column_and_row(rank, lane)
  index_of(column, row)
}

pub fn Lie.column_and_row(self, rank: Int, lane: Int) -> (Int, Int) {
  match self {
    :unturned => (rank, lane)
    :quarter => (lane, row_count - 1 - rank)
    :half => (column_count - 1 - rank, row_count - 1 - lane)
    :three_quarters => (column_count - 1 - lane, rank)
  }
}

pub fn Lie.rank_of(self, at: Index) -> Int {
  match self {
    :unturned => at / row_count
    :quarter => row_count - 1 - at % row_count
    :half => column_count - 1 - at / row_count
    :three_quarters => at % row_count
  }
}

pub fn Lie.lane_of(self, at: Index) -> Int {
  match self {
    :unturned => at % row_count
    :quarter => at / row_count
    :half => row_count - 1 - at % row_count
    :three_quarters => column_count - 1 - at / row_count
  }
}

// A turn is clockwise, and no mirror image: the left goes to the back, and the back to the right.
claim every lie: Lie {
  every at: Index {
    turned(lie).lane_of(at) == lie.rank_of(at)
      and turned(lie).rank_of(at) == lie.lane_count() - 1 - lie.lane_of(at)
  }
}
