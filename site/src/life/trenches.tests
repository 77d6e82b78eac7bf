// The rows of mushrooms along a trench, tried on whole lawns with real rain.
import shading { vec2 }
import ./helpers { soak, sown }
import ./lawn { Lawn }

// Two Blewits, six seconds after they were soaked. The trench stops short of where they fuse.
fn soaked_kin(seed: Int, has_trench: Bool) -> Lawn {
  var lawn = sown([(vec2(26, 30), :blewit), (vec2(54, 30), :blewit)], seed: seed)
  if has_trench {
    for y in 29..=59 { lawn.dig(vec2(40, F32(y))) }
  }

  lawn.run(50)
  soak(edit lawn)
  lawn.run(6)
  expect lawn.soil.colonies.size == 1
  lawn
}

// This counts rows 30 to 39.
fn mushrooms_in(lawn: Lawn, columns: [Int]) -> Int {
  lawn.mushrooms().count(one => 30 <= one.plot / 80 <= 39 and columns.has(one.plot % 80))
}

test "kin that have fused around a trench bear a row on each side of it" {
  lawn = soaked_kin(each(1..=12), true)
  (left, right) = (mushrooms_in(lawn, [37, 38]), mushrooms_in(lawn, [41, 42]))
  expect left + right >= 6 and left >= 2 and right >= 2
}

test "the seam where kin have simply grown together bears no row" {
  expect mushrooms_in(soaked_kin(each(1..=12), false), [37, 38, 41, 42]) <= 4
}
