// Five rows of five plots, with 100 crumbs in each. Colonies are numbered from 0 as they're sown.
fn small_soil() -> Soil { Soil.new(5, List.filled(25, Size(100))) }

test "a spore makes its first thread and reserves from the litter where it lands" {
  var soil = small_soil()
  expect soil.sow(12, :waxcap) is none
  expect soil.accounts() == Accounts { litter: 2450, reserves: 45, thread: 5 }
  expect soil.sow(12, :waxcap) == :occupied
}

test "neither spores nor thread take hold in exhausted ground" {
  var soil = Soil.new(2, [70, 69])
  expect soil.sow(1, :waxcap) == :exhausted
  expect soil.sow(0, :waxcap) is none
  expect soil.grow(0, 1) == :exhausted
}

test "a colony grows until its reserves run out" {
  var soil = small_soil()
  _ = soil.sow(0, :waxcap)
  for at in 1..=9 { expect soil.grow(0, at) is none }
  expect soil.grow(0, 10) == :too_poor
  expect soil.accounts() == Accounts { litter: 2450, reserves: 0, thread: 50 }
}

test "thread eats its plot bare, and then dies back" {
  var soil = small_soil()
  _ = soil.sow(12, :waxcap)
  for _ in 0..50 { soil.digest(12) }
  expect soil.plots[12].litter == 0 and soil.plots[12].thread_food() == 5

  for _ in 0..5 { soil.digest(12) }
  expect soil.plots[12].thread is none and soil.reserves(0) == 100
}

test "a colony is forgotten only when it has nothing left" {
  var soil = small_soil()
  _ = soil.sow(12, :waxcap)
  soil.spend(0, 1000, 3)
  soil.forget_if_dead(0)
  expect soil.colonies.size == 1 and soil.plots[3].litter == 145

  for _ in 0..55 { soil.digest(12) }
  soil.spend(0, 1000, 3)
  soil.forget_if_dead(0)
  expect soil.colonies.size == 0
}
