// Which thread carries the wave from which fusion.
import gpu
import graphics { Grid }
import shading { Vec2, abs, smoothstep, vec2 }
import ../life/hyphae { Fusion }
import ../life/lawn { Lawn }
import ../rules/plot { ColonyId }

// `owners` says whose thread is in each plot.
pub type Carriers { owners: Grid<ColonyId?> }

pub fn Carriers.new(lawn: Lawn) -> Carriers {
  var owners: Grid<ColonyId?> = Grid.filled(lawn.layout.columns, lawn.layout.rows, none)
  owners.cells = gpu.Buffer.of(lawn.soil.plots.map(plot => plot.thread?.colony))
  Carriers { owners }
}

// How much of a fusion's wave may show at a place, from 0 to 1. It fades out within a plot of the
// thread that carries it, and before it gets to any other thread.
pub fn Carriers.share_at(self, place: Vec2, fusion: Fusion) -> F32 {
  column = place.x.to_int_clamped(0, @owners.width)
  row = place.y.to_int_clamped(0, @owners.height)
  var nearness: F32 = 0, clearance: F32 = 1
  for down in -1..=1 {
    for across in -1..=1 {
      owner = @owners.at(column + across, row + down) else continue
      center = vec2(F32(column + across), F32(row + down)) + 0.5
      distance = ((place - center).map(abs) - 0.5).max(Vec2.zero()).length()
      if owner == fusion.colony {
        nearness = max(nearness, smoothstep(1, 0.5, distance))
      } else {
        clearance = min(clearance, smoothstep(0, 0.5, distance))
      }
    }
  }

  nearness * clearance
}
