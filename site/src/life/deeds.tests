// Random play, for the tests that draw things to do to a lawn.
import shading { Vec2, vec2 }
import ../rules/species { Species }
import ./lawn { Lawn, ticks_per_second, water_all, water_within }
import ./layout { Layout }

const most_plots_across = 36

pub type Coordinate = Int where 0 <= it < most_plots_across
pub data Spot { x: Coordinate, y: Coordinate }

// The middle of a plot. Spots are scaled to a smaller lawn, so that any of its plots can be drawn.
pub fn Spot.place_in(self, layout: Layout) -> Vec2 {
  (column, row) = (@x * layout.columns / most_plots_across, @y * layout.rows / most_plots_across)
  vec2(F32(column), F32(row)) + 0.5
}

// Rain falls as real drops, while watering soaks the soil at once.
pub type Deed =
  | sow(Spot, Species)
  | dig(Spot)
  | dig_along(Spot, Spot)
  | fork(Spot)
  | fork_along(Spot, Spot)
  | rain(Spot)
  | rain_along(Spot, Spot)
  | water(Spot)
  | water_all
  | mow

// The time from one deed to the next. Small numbers are drawn most often, so if this were all in
// ticks, few pauses would be long.
pub type Seconds = Int where 0 <= it <= 12
pub type OddTicks = Int where 0 <= it < ticks_per_second
pub data Pause { seconds: Seconds, odd_ticks: OddTicks = 0 }

pub fn Pause.ticks(self) -> Int { @seconds * ticks_per_second + @odd_ticks }

pub type Deeds = List<(Deed, Pause)> where it.size <= 12

pub fn perform(edit lawn: Lawn, deed: Deed) {
  layout = lawn.layout
  match deed {
    :sow(spot, species) => _ = lawn.sow(spot.place_in(layout), species)
    :dig(spot) => lawn.dig(spot.place_in(layout))
    :dig_along(from, to) => for place in path(layout, from, to) { lawn.dig(place) }
    :fork(spot) => lawn.fork(spot.place_in(layout), spot.place_in(layout))
    :fork_along(from, to) => lawn.fork(from.place_in(layout), to.place_in(layout))
    :rain(spot) => lawn.rain_on(spot.place_in(layout), drops: 30)
    :rain_along(from, to) => for place in path(layout, from, to) { lawn.rain_on(place) }
    :water(spot) => water_within(edit lawn, spot.place_in(layout), 3)
    :water_all => water_all(edit lawn)
    :mow => lawn.mow()
  }
}

fn path(layout: Layout, from: Spot, to: Spot) -> List<Vec2> {
  List.filled_by(36, k => from.place_in(layout).mix(to.place_in(layout), F32(k) / 35))
}
