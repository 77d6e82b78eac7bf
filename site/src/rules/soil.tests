// Five rows of five plots, with 100 crumbs in each. Colonies are numbered from 0 as they're sown.
fn small_soil() -> Soil { Soil.new(5, List.filled(25, Size(100))) }

test "a spore makes its first thread and reserves from the litter where it lands" {
  var soil = small_soil()
  expect soil.sow(12, :waxcap) is none
  expect soil.accounts() == Accounts { litter: 2450, reserves: 45, thread: 5, mushrooms: 0 }
  expect soil.sow(12, :waxcap) == :occupied
}

test "neither spores nor thread take hold in exhausted ground" {
  var soil = Soil.new(2, [70, 69])
  expect soil.sow(1, :waxcap) == :exhausted
  expect soil.sow(0, :waxcap) is none
  expect soil.grow(0, 1) == :exhausted
}

test "a colony grows until its reserves run out" {
  var soil = small_soil()
  _ = soil.sow(0, :waxcap)
  for at in 1..=9 { expect soil.grow(0, at) is none }
  expect soil.grow(0, 10) == :too_poor
  expect soil.accounts() == Accounts { litter: 2450, reserves: 0, thread: 50, mushrooms: 0 }
}

test "thread eats its plot bare, and then dies back" {
  var soil = small_soil()
  _ = soil.sow(12, :waxcap)
  for _ in 0..50 { soil.digest(12) }
  expect soil.plots[12].litter == 0 and soil.plots[12].thread_food() == 5

  for _ in 0..5 { soil.digest(12) }
  expect soil.plots[12].thread is none and soil.reserves(0) == 100
}

test "a colony is forgotten only when it has nothing left" {
  var soil = small_soil()
  _ = soil.sow(12, :waxcap)
  soil.spend(0, 1000, 3)
  soil.forget_if_dead(0)
  expect soil.colonies.size == 1 and soil.plots[3].litter == 145

  for _ in 0..55 { soil.digest(12) }
  soil.spend(0, 1000, 3)
  soil.forget_if_dead(0)
  expect soil.colonies.size == 0
}

test "kin fuse, and pool their reserves and their thread" {
  var soil = Soil.new(3, [100, 200, 80])
  for at in 0..3 { _ = soil.sow(at, :blewit) }
  expect soil.fuse(0, 1)
  expect [soil.reserves(0), soil.reserves(1), soil.reserves(2)] == [45 + 95, 0, 35]
  expect soil.plots.filter_map(plot => plot.thread?.colony) == [0, 0, 2]
}

test "a colony fuses with neither a stranger, nor itself, nor one that's gone" {
  var soil = small_soil()
  _ = soil.sow(6, :blewit)
  _ = soil.sow(18, :parasol)
  expect not soil.fuse(0, each(0, 1, 7))
  expect soil.reserves(0) == 45 and soil.reserves(1) == 45
}

test "strangers can't grow into any of the eight plots around each other" {
  var soil = small_soil()
  _ = soil.sow(12, :blewit)
  _ = soil.sow(2, :parasol)
  for at in [6, 7, 8, 11, 13, 16, 17, 18] {
    expect soil.grow(1, at) == :stranger and soil.sow(at, :waxcap) == :stranger
  }

  expect soil.grow(1, 22) is none
}

test "strangers at opposite edges of the lawn aren't neighbors" {
  var soil = small_soil()
  _ = soil.sow(14, :blewit)
  expect soil.sow(each(10, 15, 20), :parasol) is none
}

test "on a soil one plot wide, a stranger may grow two plots away" {
  var soil = Soil.new(1, [200, 200, 200])
  expect soil.sow(0, :blewit) is none
  expect soil.sow(1, :waxcap) == :stranger and soil.sow(2, :waxcap) is none
}

test "on a soil of any width, a stranger is kept from just the eight plots around" {
  (columns, rows) = (each(1..=5), 4)
  for (row, column) in squares(rows, columns) {
    for (other_row, other_column) in squares(rows, columns) {
      var soil = Soil.new(columns, List.filled(rows * columns, Size(100)))
      _ = soil.sow(row * columns + column, :blewit)
      expected: Obstacle? = match max((other_row - row).abs(), (other_column - column).abs()) {
        0 => :occupied
        1 => :stranger
        else => none
      }

      expect soil.sow(other_row * columns + other_column, :waxcap) == expected
    }
  }
}

fn squares(rows: Size, columns: Size) -> List<(Int, Int)> {
  var found = List<(Int, Int)>()
  for row in 0..rows {
    for column in 0..columns { found.push((row, column)) }
  }

  found
}

test "barren ground kills its thread, and takes no more until it has healed" {
  var soil = Soil.new(1, [200])
  _ = soil.sow(0, :blewit)
  soil.lay_waste(0)
  expect soil.accounts() == Accounts { litter: 105, reserves: 95, thread: 0, mushrooms: 0 }

  for _ in 1..barren_ticks { soil.rest(0) }
  expect soil.grow(0, 0) == :barren
  soil.rest(0)
  expect soil.grow(0, 0) is none
}

test "ground knows how long ago it was last barren" {
  var soil = Soil.new(1, [200])
  soil.rest(0)
  expect not soil.plots[0].was_barren_within(9999)
  for _ in 0..2 {
    soil.lay_waste(0)
    expect soil.plots[0].was_barren_within(1)
    for _ in 0..barren_ticks + 50 { soil.rest(0) }
    expect soil.plots[0].was_barren_within(51) and not soil.plots[0].was_barren_within(50)
  }
}

test "a mushroom needs both wet ground and living thread" {
  var soil = Soil.new(2, [9000, 9000])
  _ = soil.sow(0, :parasol)
  soil.water(1, 5)
  expect not soil.fruit(0) and not soil.fruit(1)

  soil.water(0, 1)
  soil.rest(0)
  expect not soil.fruit(0)

  soil.water(0, 1)
  expect soil.fruit(0) and soil.plots[0].mushroom?.species == :parasol
  expect not soil.fruit(0)
}

test "a colony that's one crumb short can't fruit, however rich its neighbor is" {
  var soil = Soil.new(2, [2408, 2410])
  for at in 0..2 {
    _ = soil.sow(at, :parasol)
    soil.water(at, 5)
  }

  expect not soil.fruit(0) and soil.fruit(1)
  expect soil.reserves(0) == 1199 and soil.reserves(1) == 0
}

test "two poor colonies can afford a mushroom once they've fused" {
  var soil = Soil.new(2, [1210, 1210])
  for at in 0..2 { _ = soil.sow(at, :waxcap) }
  soil.water(1, 5)
  expect not soil.fruit(1)
  expect soil.fuse(0, 1) and soil.fruit(1)
}

test "a mushroom rots back into litter" {
  var soil = Soil.new(2, [2410, 0])
  _ = soil.sow(0, :waxcap)
  soil.water(0, 5)
  expect soil.fruit(0)
  expect soil.accounts() == Accounts { litter: 1205, reserves: 0, thread: 5, mushrooms: 1200 }

  for _ in 0..300 { soil.rot(0, 1) }
  expect soil.plots[0].mushroom is none and soil.plots[1].litter == 1200
}

// Three rows of three plots, with thread in each. The middle plot's is this many ticks old.
fn matted_soil(age: Size, species: Species = :champignon) -> Soil {
  var soil = Soil.new(3, List.filled(9, Size(9000)))
  _ = soil.sow(4, species)
  for at in 0..9 { _ = soil.grow(0, at) }
  for _ in 0..age { soil.digest(4) }
  soil
}

test "only a Champignon's thread sheds water, and only once it's 12 seconds old" {
  (age, species) = (each(119, 120), each(Species.all))
  var soil = matted_soil(age, species: species)
  soil.water(4, 40)
  expect soil.plots[4].wet_for == if age == 120 and species == :champignon { 0 } else { 40 }
}

test "a plot isn't sealed if any of the eight around it has no thread" {
  var soil = matted_soil(120)
  soil.lay_waste(each(0, 1, 2, 3, 5, 6, 7, 8))
  expect not soil.is_sealed(4)
}

test "on a soil of any shape that's all old mat, every plot is sealed but those on the edge" {
  (columns, rows) = (each(1..=4), each(1..=4))
  var soil = Soil.new(columns, List.filled(rows * columns, Size(9000)))
  for at in 0..rows * columns {
    _ = soil.sow(at, :champignon)
    for _ in 0..120 { soil.digest(at) }
  }

  for (row, column) in squares(rows, columns) {
    expect soil.is_sealed(row * columns + column)
      == (0 < row < rows - 1 and 0 < column < columns - 1)
  }
}

test "water that's there when a plot is sealed dries as usual, and can still raise a mushroom" {
  var soil = matted_soil(119)
  soil.water(4, 40)
  soil.digest(4)
  soil.water(4, 40)
  soil.rest(4)
  expect soil.is_sealed(4) and soil.plots[4].wet_for == 39 and soil.fruit(4)
}

test "dead grass stays dead once it's unsealed, and greens when it's wet or its thread is gone" {
  var soil = matted_soil(120)
  soil.parch()
  soil.lay_waste(0)
  for _ in 0..400 { soil.rest(4) }
  expect soil.plots.count(plot => plot.has_dead_grass) == 1
  expect soil.plots[4].bleaching == bleaching_ticks

  match each(0..3) {
    0 => soil.water(4, 40)
    1 => soil.lay_waste(4)
    else => while soil.plots[4].thread is not none { soil.digest(4) }
  }

  for _ in 0..bleaching_ticks { soil.rest(4) }
  expect not soil.plots[4].has_dead_grass and soil.plots[4].bleaching == 0
}
