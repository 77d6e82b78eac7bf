// One small square of ground. Food is counted in whole crumbs, so none is ever lost to rounding.
import ./species { Species }

pub type ColonyId = Int
pub type Columns = Int where it > 0

// A Champignon's thread is dense enough to shed water once it's this many ticks old.
const sealing_age = 120

// The living thread in a plot. `food` is what it's made of, and `age` is in ticks.
pub data Thread { colony: ColonyId, species: Species, food: Int, age: Int = 0 } where food > 0

pub data Mushroom { species: Species, food: Int } where food > 0

// `wet_for`, `barren_for` and `holes_for` count down the ticks until the ground has dried, has
// healed, and has closed over a fork's holes. `bleaching` counts up while the grass is dead, and
// back down once it's alive again, so that its color changes gradually.
//
// `healed_for` counts the ticks since it was last barren, if it ever was. It's kept only for
// `is_outermost` in life/fruiting.stet, so that an arc still bears its row along a healed trench.
pub data Plot {
  litter: Size,
  thread: Thread? = none,
  mushroom: Mushroom? = none,
  wet_for: Size = 0,
  barren_for: Size = 0,
  healed_for: Size? = none,
  holes_for: Size = 0,
  has_dead_grass: Bool = false,
  bleaching: Size = 0,
}

pub fn Plot.thread_food(self) -> Int { @thread?.food else 0 }

pub fn Plot.mushroom_food(self) -> Int { @mushroom?.food else 0 }

// Whether it's barren now, or has been in this many ticks.
pub fn Plot.was_barren_within(self, ticks: Int) -> Bool {
  @barren_for > 0 or (@healed_for is some(since) and since < ticks)
}

// The same plot, with any thread of the colony `from` now belonging to the colony `to`.
pub fn Plot.handed_over(self, from: ColonyId, to: ColonyId) -> Plot {
  if @thread is some(thread) and thread.colony == from {
    return Plot { ..self, thread: Thread { ..thread, colony: to } }
  }

  self
}

// Whether the thread here, if there is any, is of another species.
pub fn Plot.has_stranger_to(self, species: Species) -> Bool {
  @thread is some(thread) and thread.species != species
}

// Whether two plots touch at a side or a corner, in a list with `columns` to a row.
pub spec fn are_touching(a: Int, b: Int, columns: Columns) -> Bool {
  -1 <= a / columns - b / columns <= 1 and -1 <= a % columns - b % columns <= 1
}

// Whether there's thread of another species in a plot, or in any of the eight around it.
pub fn has_stranger_near(plots: [Plot], columns: Columns, at: Size, species: Species) -> Bool {
  claim result == (any near in 0..plots.size {
    are_touching(at, near, columns) and plots[near].has_stranger_to(species)
  })

  (row, column) = (at / columns, at % columns)
  has_stranger_in_row(plots, columns, row - 1, column, species)
    or has_stranger_in_row(plots, columns, row, column, species)
    or has_stranger_in_row(plots, columns, row + 1, column, species)
}

// This looks in one column of a row, and on either side of it.
fn has_stranger_in_row(
  plots: [Plot],
  columns: Columns,
  row: Int,
  column: Int,
  species: Species,
) -> Bool {
  claim result == (any near in 0..plots.size {
    near / columns == row
      and -1 <= near % columns - column <= 1
      and plots[near].has_stranger_to(species)
  })

  start = row * columns
  for near in max(start + max(column - 1, 0), 0)..min(
    start + min(column + 2, columns),
    plots.size,
  ) {
    if plots[near].has_stranger_to(species) { return true }
  }

  false
}

// A plot sheds the rain if it has Champignon thread that's 12 seconds old and no open holes, and
// there are eight plots around it that all have thread. This says 120, and not `sealing_age`, so
// that it checks that constant.
pub spec fn sheds_rain(plots: [Plot], columns: Columns, at: Int) -> Bool {
  plots.get(at)?.thread is some(thread)
    and thread.species == :champignon
    and thread.age >= 120
    and plots[at].holes_for == 0
    and not is_on_edge(at, columns, plots.size)
    and (every near in 0..plots.size {
      if are_touching(at, near, columns) { plots[near].thread is not none }
    })
}

// It's in the first or last column, or lacks a row above or below it.
spec fn is_on_edge(at: Int, columns: Columns, count: Int) -> Bool {
  at % columns == 0 or at % columns == columns - 1 or at < columns or at + columns + 1 >= count
}

pub fn is_sealed(plots: [Plot], columns: Columns, at: Size) -> Bool {
  require at < plots.size
  claim result == sheds_rain(plots, columns, at)

  thread = plots[at].thread else return false
  if thread.species != :champignon or thread.age < sealing_age { return false }
  if plots[at].holes_for > 0 { return false }

  (row, column) = (at / columns, at % columns)
  0 < column < columns - 1
    and has_three_threads(plots, columns, row - 1, column)
    and has_three_threads(plots, columns, row, column)
    and has_three_threads(plots, columns, row + 1, column)
}

// Whether a row has thread in one column, and on either side of it.
fn has_three_threads(plots: [Plot], columns: Columns, row: Int, column: Int) -> Bool {
  middle = row * columns + column
  0 < middle < plots.size - 1
    and plots[middle - 1..=middle + 1].all(plot => plot.thread is not none)
}
