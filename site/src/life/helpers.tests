// Helpers for the tests that grow whole lawns.
import math { tau }
import shading { Vec2, direction, vec2 }
import ../rules/species { Species }
import ./lawn { Lawn }
import ./layout { Layout }

// Most tests use a lawn of this size.
pub const usual_layout = Layout { columns: 80, rows: 60 }
pub const middle = vec2(40, 30)

pub fn sown(spores: [(Vec2, Species)], seed: Int = 1) -> Lawn {
  var lawn = Lawn(usual_layout, seed)
  for (place, species) in spores { expect lawn.sow(place, species) is none }
  lawn
}

// The usual lawn, this many seconds after one spore fell in its middle.
pub fn ring_at(seconds: Int, species: Species = :champignon) -> Lawn {
  var lawn = sown([(middle, species)])
  lawn.run(seconds)
  lawn
}

// Brings real rain to all of the usual lawn. The drops land within the next second.
pub fn soak(edit lawn: Lawn) { lawn.rain_on(middle, radius: 55, drops: 12_000) }

pub fn fork_at(edit lawn: Lawn, column: Size, row: Size) {
  center = lawn.layout.center_of(row * lawn.layout.columns + column)
  lawn.fork(center, center)
}

pub fn circle(center: Vec2, radius: F32, count: Size) -> List<Vec2> {
  List.filled_by(count, k => center + direction(F32(k) / F32(count) * tau) * radius)
}
