// The route at the full width of the ground that it goes through.
//
// A *block* is a square of ground, of any width, that has no fence or latched gate in it. It's
// known by its width and the grid square at its bottom right.
import ./gate { latched_lines }
import ./grid { Grid }
import ./plan { Plan }
import ./yard { Yard }

// Each list says, for each square of the grid, whether it's in such a block.
pub data Lane {
  // A block that has some of the route in it.
  touched: List<Bool>,
  // A block that has at least as much of the route in it as it's wide.
  travelled: List<Bool>,
}

pub fn Lane.new(yard: Yard, plan: Plan) -> Lane {
  grid = yard.ground.grid
  tally = Tally(grid, plan.route.patches)
  var touched = widest_blocks(yard, plan), travelled = copy touched
  for square, edit width in travelled {
    if tally.in_block(square, width) == 0 { touched[square] = 0 }
    while tally.in_block(square, width) < width { width = tally.in_block(square, width) }
  }

  Lane { touched: filled_in(grid, touched), travelled: filled_in(grid, travelled) }
}

// For each square, the width of the largest block that has it as its bottom right.
fn widest_blocks(yard: Yard, plan: Plan) -> List<Int> {
  grid = yard.ground.grid
  var is_walled = List.filled(grid.square_count(), false)
  for wall in yard.layout.fences + latched_lines(plan.during) {
    for (x, y) in wall.dots() { is_walled[grid.square_at(x, y)] = true }
  }

  var widest = List.filled(grid.square_count(), 1)
  for square in grid.columns..grid.square_count() {
    if square % grid.columns == 0 or is_walled[square] { continue }
    (left, above, corner) = (square - 1, square - grid.columns, square - grid.columns - 1)
    widest[square] += min(widest[corner], min(widest[left], widest[above]))
  }

  widest
}

// Fills in a block of each of these widths, back from its bottom right.
fn filled_in(grid: Grid, take widths: List<Int>) -> List<Bool> {
  for square in reverse 0..widths.size {
    if widths[square] <= 1 { continue }
    for next in [square - 1, square - grid.columns, square - grid.columns - 1] {
      widths[next] = max(widths[next], widths[square] - 1)
    }
  }

  widths.map(width => width > 0)
}

// For each corner of the grid, row by row, how many squares of the route are above it and to its
// left.
data Tally { columns: Size, totals: List<Int> }

fn Tally.new(grid: Grid, route: [Size]) -> Tally {
  var is_on_route = List.filled(grid.square_count(), false)
  for patch in route { is_on_route[grid.square_of(patch)] = true }

  var tally = Tally { columns: grid.columns, totals: List.filled(grid.columns + 1, 0) }
  for row in 0..grid.rows {
    var in_row = 0
    tally.totals.push(0)
    for column in 0..grid.columns {
      if is_on_route[row * grid.columns + column] { in_row += 1 }
      tally.totals.push(tally.at(column + 1, row) + in_row)
    }
  }

  tally
}

fn Tally.at(self, column: Int, row: Int) -> Int { @totals[row * (@columns + 1) + column] }

// How many squares of the route are in this block.
fn Tally.in_block(self, square: Size, width: Int) -> Int {
  (right, bottom) = (square % @columns + 1, square / @columns + 1)
  (left, top) = (right - width, bottom - width)
  @at(right, bottom) - @at(left, bottom) - @at(right, top) + @at(left, top)
}
