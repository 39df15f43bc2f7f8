// Keeps track of what's on each square millimeter of a sheet, so that room for a label can be found
// without measuring every trace. A trace's *owner* is its position among the sheet's crossings.
import vectors { vec2 }
import ./geometry { Area, Spot, whole_part }

// A square millimeter of the paper, by its column and row.
type Cell = (Int, Int)

fn cell_at(spot: Spot) -> Cell { (whole_part(spot.x), whole_part(spot.y)) }

// A cell that only one trace passes through may be covered by that trace's own label.
type Use = only_trace(Size) | taken

pub type Grid { cells: Map<Cell, Use> }

pub fn Grid.new() -> Grid { Grid { cells: Map() } }

// A line is followed in steps of at most half a millimeter.
pub fn step_count(start: Spot, end: Spot) -> Int { whole_part(2.0 * (end - start).length()) + 1 }

pub fn Grid.add_line(edit self, start: Spot, end: Spot, owner: Size) {
  var previous = cell_at(start)
  @pass_through(previous, owner)
  steps = step_count(start, end)
  for step in 1..=steps {
    cell = cell_at(start.mix(end, F64(step) / F64(steps)))
    if cell != previous { @pass_through(cell, owner) }

    // A diagonal step cuts a corner off one of the two cells beside it.
    if cell.0 != previous.0 and cell.1 != previous.1 {
      @pass_through((cell.0, previous.1), owner)
      @pass_through((previous.0, cell.1), owner)
    }

    previous = cell
  }
}

// Adds a patch of a line that's so wide that it covers cells which its middle doesn't pass through.
pub fn Grid.add_patch(edit self, area: Area, owner: Size) {
  (first, last) = (cell_at(area.corner), cell_at(area.opposite))
  for column in first.0..=last.0 {
    for row in first.1..=last.1 { @pass_through((column, row), owner) }
  }
}

fn Grid.pass_through(edit self, cell: Cell, owner: Size) {
  edit use = @cells.get_or_insert(cell, :only_trace(owner))
  if use != :only_trace(owner) { use = :taken }
}

pub fn Grid.reserve(edit self, area: Area) {
  (first, last) = (cell_at(area.corner), cell_at(area.opposite))
  for column in first.0..=last.0 {
    for row in first.1..=last.1 { @cells[(column, row)] = :taken }
  }
}

// The area may cover the `owner`'s trace, if one is given.
pub fn Grid.is_free(self, area: Area, owner: Size?) -> Bool {
  @are_free(cell_at(area.corner), cell_at(area.opposite), owner)
}

fn Grid.are_free(self, first: Cell, last: Cell, owner: Size?) -> Bool {
  for column in first.0..=last.0 {
    for row in first.1..=last.1 {
      use = @cells.get((column, row)) else continue
      if not (use is :only_trace(trace) and owner == trace) { return false }
    }
  }

  true
}

// Returns whether a straight line meets nothing but the `owner`'s trace, once it leaves its first
// cell.
pub fn Grid.is_free_between(self, start: Spot, end: Spot, owner: Size) -> Bool {
  steps = step_count(start, end)
  for step in 1..=steps {
    cell = cell_at(start.mix(end, F64(step) / F64(steps)))
    if cell != cell_at(start) and not @are_free(cell, cell, owner) { return false }
  }

  true
}

// A box stays this far inside its block of cells, so that rounding can't put it in the next cell.
const inset = 0.01

// This many spots are at most 6 mm of a trace. The box around all of a slanting trace would take in
// much paper that's nowhere near it.
const spots_per_run = 12

// Returns the middles of the places within about `distance` of these spots where a box of this size
// would cover only empty cells. It can be in any corner of such a block of cells.
pub fn Grid.vacancies(self, spots: [Spot], size: Spot, distance: F64) -> List<Spot> {
  (columns, rows) = cell_at(size + (1.0 + 2.0 * inset))  // The 1 rounds it up to whole cells.
  slack = vec2(F64(columns), F64(rows)) - size - 2.0 * inset

  // Starting from a whole cell, or moving to the block's far corner, adds up to a millimeter.
  reach = vec2(distance, distance) - 1.0
  var middles = List<Spot>(), searched: Area? = none
  for run in spots.chunks(spots_per_run) {
    near = Area.holding(run)
    corners = Area { corner: near.corner - size - reach, opposite: near.opposite + reach }
    (first, last) = (cell_at(corners.corner), cell_at(corners.opposite))
    for row in first.1..=last.1 {
      var empty = 0
      for column in first.0..last.0 + columns {
        empty = if @are_free((column, row), (column, row + rows - 1), none) { empty + 1 } else { 0 }
        corner = vec2(F64(column + 1 - columns), F64(row))
        if empty < columns or searched?.distance_to(corner) == 0.0 { continue }
        for shift in [vec2(0.0, 0.0), vec2(slack.x, 0.0), vec2(0.0, slack.y), slack] {
          middles.push(corner + inset + shift + size / 2.0)
        }
      }
    }

    searched = corners
  }

  middles
}
