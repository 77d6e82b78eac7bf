// One small square of ground. Food is counted in whole crumbs, so none is ever lost to rounding.
import ./species { Species }

pub type ColonyId = Int
pub type Columns = Int where it > 0

// The living thread in a plot. `food` is what it's made of, and `age` is in ticks.
pub data Thread { colony: ColonyId, species: Species, food: Int, age: Int = 0 } where food > 0

pub data Mushroom { species: Species, food: Int } where food > 0

// `wet_for` and `barren_for` count down the ticks until the ground has dried and healed.
pub data Plot {
  litter: Size,
  thread: Thread? = none,
  mushroom: Mushroom? = none,
  wet_for: Size = 0,
  barren_for: Size = 0,
}

pub fn Plot.thread_food(self) -> Int { @thread?.food else 0 }

pub fn Plot.mushroom_food(self) -> Int { @mushroom?.food else 0 }

// The same plot, with any thread of the colony `from` now belonging to the colony `to`.
pub fn Plot.handed_over(self, from: ColonyId, to: ColonyId) -> Plot {
  if @thread is some(thread) and thread.colony == from {
    return Plot { ..self, thread: Thread { ..thread, colony: to } }
  }

  self
}

// Whether the thread here, if there is any, is of another species.
pub fn Plot.has_stranger_to(self, species: Species) -> Bool {
  @thread is some(thread) and thread.species != species
}

// Whether two plots touch at a side or a corner, in a list with `columns` to a row.
pub spec fn are_touching(a: Int, b: Int, columns: Columns) -> Bool {
  -1 <= a / columns - b / columns <= 1 and -1 <= a % columns - b % columns <= 1
}

// Whether there's thread of another species in a plot, or in any of the eight around it.
pub fn has_stranger_near(plots: [Plot], columns: Columns, at: Size, species: Species) -> Bool {
  claim result == (any near in 0..plots.size {
    are_touching(at, near, columns) and plots[near].has_stranger_to(species)
  })

  (row, column) = (at / columns, at % columns)
  has_stranger_in_row(plots, columns, row - 1, column, species)
    or has_stranger_in_row(plots, columns, row, column, species)
    or has_stranger_in_row(plots, columns, row + 1, column, species)
}

// This looks in one column of a row, and on either side of it.
fn has_stranger_in_row(
  plots: [Plot],
  columns: Columns,
  row: Int,
  column: Int,
  species: Species,
) -> Bool {
  claim result == (any near in 0..plots.size {
    near / columns == row
      and -1 <= near % columns - column <= 1
      and plots[near].has_stranger_to(species)
  })

  start = row * columns
  for near in max(start + max(column - 1, 0), 0)..min(
    start + min(column + 2, columns),
    plots.size,
  ) {
    if plots[near].has_stranger_to(species) { return true }
  }

  false
}
