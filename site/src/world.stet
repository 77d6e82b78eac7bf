// A lawn as a person meets it: it runs in real time, and is seen through a window.
import shading { Vec2, saturate, smoothstep, vec2 }
import extra/gestures { Motion }
import ./lens { Lens, Panels }
import ./life/lawn { Lawn, ticks_per_second }
import ./life/layout { Layout }
import ./life/opening
import ./life/weather { Weather }
import ./picture/sight { Sight }
import ./rules/soil { Obstacle }
import ./rules/species { Species }
import ./survey { Survey }
import ./viewport { Viewport }

// What a stroke does.
pub type Tool = rain | spade | fork

// Something that a person has done. Its points are in the page's pixels, and a motion may zoom, pan
// or do both.
pub type Order =
  | tap(at: Vec2, species: Species)
  | press(at: Vec2)
  | drag(from: Vec2, to: Vec2, tool: Tool)
  | move_view(motion: Motion)
  | zoom_at_lens(scale: F64)
  | move_lens(offset: Vec2)
  | sow_under_lens(species: Species)
  | use_under_lens(tool: Tool)
  | mow
  | start_over(seed: Int)
  | bring_back
  | let_go

// While there's no picture, all that a person can do is choose a whole lawn.
pub fn Order.can_be_given_blind(self) -> Bool {
  match self {
    :start_over(_) | :bring_back | :let_go => true
    :tap(_, _) | :press(_) | :drag(_, _, _) | :sow_under_lens(_) | :use_under_lens(_) | :mow =>
      false
    :move_view(_) | :zoom_at_lens(_) | :move_lens(_) => false
  }
}

// What's left for the page to do once an order has been obeyed. `obstacle` is why a spore didn't
// take. A stroke or a mowing ends a pause, since little of it would show on a lawn that stood
// still.
pub data Outcome {
  obstacle: Obstacle? = none,
  scene: SceneChange = :keep,
  ends_pause: Bool = false,
}

// The scene follows its lawn at each tick. It's refreshed for a change that has to show sooner, and
// remade for another lawn.
pub type SceneChange = keep | refresh | remake

pub data Settings {
  shows_below: Bool = false,
  has_weather: Bool = true,
  is_paused: Bool = false,
  is_fast: Bool = false,
}

const fast_speed: F32 = 4
const day_ticks = 160 * ticks_per_second
const regrowing_ticks = 20 * ticks_per_second

// A lawn, with all that it needs to go on from where it is. New lawn sets the whole of this aside,
// so whatever should come back with the old lawn belongs here. `first_morning` is the tick that its
// days are counted from, and `part_tick` is how much of the next tick has passed.
//
// Other modules read the lawn as a field, since a getter slows the page. One that returns `Lawn`
// copies it, and with `read Lawn` the compiler keeps every Rng's state in BigInts.
pub type Garden {
  pub readonly lawn: Lawn,
  weather: Weather,
  first_morning: Int,
  part_tick: F32,
  viewport: Viewport,
}

fn Garden.new(take lawn: Lawn, window: Vec2, weather_seed: Int, part_tick: F32) -> Garden {
  (layout, first_morning) = (lawn.layout, lawn.now)
  (weather, viewport) = (Weather(layout, weather_seed), Viewport(window, layout.size()))
  Garden { lawn, weather, first_morning, part_tick, viewport }
}

// `to_next_dab` is how many plots a stroke has left to go before its next dab.
pub type World {
  pub readonly garden: Garden,
  old_garden: Garden? = none,
  pub readonly lens: Lens,
  pub settings: Settings = Settings {},
  is_holding_lens: Bool = false,
  to_next_dab: F32 = 0,
  cloudiness: F32 = 1,
  seconds: F64 = 0.0,
}
  // Whatever is done meanwhile, even laying another new lawn, the old one is kept just as it was.
  claim every method except [bring_back, obey] {
    old @old_garden is none or identical(@old_garden, old @old_garden)
  }

pub fn World.new(take lawn: Lawn, window: Vec2) -> World {
  World {
    garden: Garden(lawn, window, weather_seed: 1, part_tick: 0),
    lens: Lens { center: opening.turned_to_fit(opening.meeting_place, window), window },
  }
}

pub fn World.resize(edit self, window: Vec2) {
  @garden.viewport.resize(window)
  @lens.resize(window)
}

pub fn World.keep_lens_in_reach(edit self, panels: Panels) { @lens.keep_in_reach(panels) }

// Replaces the lawn with a bare one, which has the window's present shape. The lawn that it
// replaces is kept, unless an earlier one still is.
fn World.start_over(edit self, seed: Int) {
  window = @garden.viewport.window
  lawn = Lawn(Layout.fitting(window), seed)

  // The ticks keep their beat from one lawn to the next.
  bare = Garden(lawn, window, weather_seed: seed, part_tick: @garden.part_tick)
  replaced = replace(edit @garden, bare)
  if @old_garden is none { @old_garden = replaced }
}

fn World.bring_back(edit self) {
  window = @garden.viewport.window
  @garden = @old_garden.take() else return

  // The window may have changed shape meanwhile.
  @garden.viewport.resize(window)
}

// They're the very same lawn, down to each crumb and the luck that's in store for it, under the
// same weather and at the same time of day. Only the view of it may differ.
spec fn is_same_but_for_view(a: Garden, b: Garden) -> Bool {
  identical(a, Garden { ..b, viewport: a.viewport })
}

pub fn World.obey(edit self, order: Order) -> Outcome {
  // A lawn that's replaced is set aside, stays as it was, and comes back just so.
  claim if order is :start_over(_) and old @old_garden is none {
    @old_garden is some(kept) and is_same_but_for_view(kept, old @garden)
  }

  claim if old @old_garden is not none and order is not :bring_back | :let_go {
    identical(@old_garden, old @old_garden)
  }

  claim if order is :bring_back {
    @old_garden is none
      and @settings == old @settings
      and (if old @old_garden is some(kept) {
        is_same_but_for_view(kept, @garden)
      } else {
        identical(self, old self)
      })
  }

  // Moving the view changes nothing else.
  claim if order is :move_view(_) {
    identical(self, World { ..old self, garden: @garden })
      and is_same_but_for_view(@garden, old @garden)
  }

  // It mows at that order, and at no other.
  claim Lawn.mow.calls.size == if order is :mow { 1 } else { 0 }

  match order {
    :tap(at, species) => return @sow_under(@lens.unmagnified(at), species)
    :sow_under_lens(species) => return @sow_under(@lens.center, species)
    :press(at) => (@is_holding_lens, @to_next_dab) = (@lens.is_under(at), 0)
    :drag(from, to, _) if @is_holding_lens => @lens.move_by(to - from)
    :drag(from, to, tool) => {
      @stroke(@garden.viewport.place_under(from), @garden.viewport.place_under(to), tool)
      return Outcome { ends_pause: true }
    }
    :use_under_lens(tool) => {
      @to_next_dab = 0
      @stroke(@under_lens() - vec2(3, 0), @under_lens() + vec2(3, 0), tool)
      return Outcome { ends_pause: true }
    }
    :mow => {
      @garden.lawn.mow()
      return Outcome { scene: :refresh, ends_pause: true }
    }
    :move_view(motion) => @garden.viewport.follow(motion)
    :zoom_at_lens(scale) =>
      @garden.viewport.follow(Motion { x: F64(@lens.center.x), y: F64(@lens.center.y), scale })
    :move_lens(offset) => @lens.move_by(offset)
    :start_over(seed) => {
      @start_over(seed)
      return Outcome { scene: :remake }
    }
    :bring_back => {
      @bring_back()
      return Outcome { scene: :remake }
    }
    :let_go => @old_garden = none
  }

  Outcome {}
}

fn World.sow_under(edit self, pixel: Vec2, species: Species) -> Outcome {
  Outcome { obstacle: @garden.lawn.sow(@garden.viewport.ground_under(pixel), species) }
}

// The fork follows the stroke itself, since dabs would miss some ground at its sides and its end.
fn World.stroke(edit self, from: Vec2, to: Vec2, tool: Tool) {
  match tool {
    :rain => for place in @dabs(from, to) { @garden.lawn.rain_on(place) }
    :spade => for place in @dabs(from, to) { @garden.lawn.dig(place) }
    :fork => @garden.lawn.fork(from, to)
  }
}

// A stroke's dabs are one plot apart, however fast the pointer moves.
fn World.dabs(edit self, from: Vec2, to: Vec2) -> List<Vec2> {
  (length, forward) = ((to - from).length(), (to - from).normalize_or_zero())
  var places = List<Vec2>()
  while @to_next_dab <= length {
    places.push(from + forward * @to_next_dab)
    @to_next_dab += 1
  }

  @to_next_dab -= length
  places
}

fn World.under_lens(self) -> Vec2 { @garden.viewport.ground_under(@lens.center) }

pub fn World.advance(edit self, seconds: F32) {
  @seconds += seconds
  @lens.opening = eased(@lens.opening, @settings.shows_below, seconds)
  @cloudiness = eased(@cloudiness, @settings.has_weather, seconds)
  if @settings.is_paused { return }

  @garden.part_tick += seconds * ticks_per_second * (if @settings.is_fast { fast_speed } else { 1 })
  while @garden.part_tick >= 1 {
    @garden.lawn.tick()
    if @settings.has_weather { @garden.weather.tick(edit @garden.lawn) }
    @garden.part_tick -= 1
  }
}

// Moves a level toward 1 or 0, taking a second to go all the way.
fn eased(level: F32, is_on: Bool, seconds: F32) -> F32 {
  saturate(if is_on { level + seconds } else { level - seconds })
}

pub fn World.survey(self) -> Survey { Survey(@garden.lawn, @under_lens()) }

pub fn World.sight(self, canvas_height: Int) -> Sight {
  camera = @garden.viewport.camera()
  Sight {
    camera,
    pixel: camera.size.y / F32(canvas_height),
    tick: F32(@garden.lawn.now) + @garden.part_tick,
    seconds: F32(@seconds),
    cloud: @garden.weather.cloud,
    cloudiness: @cloudiness,
    night: night_at(
      F32((@garden.lawn.now - @garden.first_morning) % day_ticks) + @garden.part_tick
    ),
    shortness: @shortness(),
  }
}

fn World.shortness(self) -> F32 {
  mown_at = @garden.lawn.mown_at else return 0
  saturate(1 - (F32(@garden.lawn.now - mown_at) + @garden.part_tick) / regrowing_ticks)
}

// Dusk begins a third of the way through each day, and dawn ends it.
fn night_at(tick_of_day: F32) -> F32 {
  part = tick_of_day / day_ticks
  smoothstep(0.35, 0.6, part) * smoothstep(1, 0.82, part)
}
