// One small square of ground. Food is counted in whole crumbs, so none is ever lost to rounding.
import ./species { Species }

pub type ColonyId = Int

// The living thread in a plot. `food` is what it's made of, and `age` is in ticks.
pub data Thread { colony: ColonyId, species: Species, food: Int, age: Int = 0 } where food > 0

pub data Plot { litter: Size, thread: Thread? = none }

pub fn Plot.thread_food(self) -> Int { @thread?.food else 0 }
