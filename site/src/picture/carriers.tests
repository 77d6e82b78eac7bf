import ../life/layout { Layout }
import ../rules/species { Species }

const plots = Layout { columns: 24, rows: 24 }

// A wave takes this long to die away.
const wave_ticks = 44

type Coordinate = Int where 0 <= it < 24
type Ticks = Int where 0 <= it <= 30

// A spore is often of the first ones' species, so that colonies fuse again during a wave.
data Sowing { x: Coordinate, y: Coordinate, other: Species?, wait: Ticks }
type Sowings = List<Sowing> where it.size <= 8

// The middle of a plot, and just inside each of its corners.
const spots = [
  vec2(0, 0), vec2(-0.49, -0.49), vec2(0.49, -0.49), vec2(-0.49, 0.49), vec2(0.49, 0.49),
]

fn owner_of(lawn: Lawn, plot: Size) -> ColonyId? { lawn.soil.plots[plot].thread?.colony }

fn expect_carried_by_the_fused_alone(lawn: Lawn, fusion: Fusion) {
  // Whatever has fused since, the fused colony is the one whose thread lies where the two met.
  meeting = plots.plot_at(fusion.at) else panic("they met on the lawn")
  fused = owner_of(lawn, meeting) else return

  carriers = Carriers(lawn)
  for plot in 0..plots.plot_count() {
    center = plots.center_of(plot)
    if owner_of(lawn, plot) == fused {
      expect carriers.share_at(center, fusion) == 1
    } else if owner_of(lawn, plot) is not none
        or plots.plots_touching(plot).all(near => owner_of(lawn, near) != fused) {
      expect spots.all(spot => carriers.share_at(center + spot, fusion) == 0)
    }
  }
}

fn sow(edit lawn: Lawn, x: Int, y: Int, species: Species) {
  _ = lawn.sow(vec2(F32(x), F32(y)) + 0.5, species)
}

fn watch_waves(edit lawn: Lawn, ticks: Int) {
  for _ in 0..ticks {
    lawn.tick()
    if lawn.now % 5 != 0 { continue }
    for fusion in lawn.hyphae.fusions {
      if lawn.now - fusion.tick < wave_ticks { expect_carried_by_the_fused_alone(lawn, fusion) }
    }
  }
}

test "a wave is carried by all of the fused colony, by no other, and a plot beyond it at most" (
  seed: u16,
  species: Species,
  sowings: Sowings,
) {
  set_time_limit(2m)
  var lawn = Lawn(plots, seed)
  for (x, y) in [(10, 12), (14, 12), (12, 19)] { sow(edit lawn, x, y, species) }
  for sowing in sowings {
    sow(edit lawn, sowing.x, sowing.y, sowing.other else species)
    watch_waves(edit lawn, sowing.wait)
  }

  watch_waves(edit lawn, 80)
}
