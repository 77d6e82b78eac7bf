import shading { vec2 }

// A plot is ten pixels wide, and the lens lies at (700, 330) with a radius of 96.
fn bare_world() -> World {
  World(Lawn(Layout { columns: 100, rows: 60 }, 1), vec2(1000, 600))
}

fn drag(edit world: World, from: Vec2, to: Vec2, moves: Int = 1, tool: Tool = :rain) {
  _ = world.obey(:press(from))
  for k in 0..moves {
    _ = world.obey(
      :drag(from.mix(to, F32(k) / F32(moves)), from.mix(to, F32(k + 1) / F32(moves)), tool)
    )
  }
}

fn species_at(world: World, column: Int, row: Int) -> Species? {
  world.garden.lawn.soil.plots[row * 100 + column].thread?.species
}

test "each order tells the page what's left to do, and only choosing a lawn can be done blind" {
  (at, to) = (vec2(205, 105), vec2(305, 105))
  cases: List<(Order, Outcome, Bool)> = [
    (:tap(at, :waxcap), Outcome {}, false),
    (:tap(at, :waxcap), Outcome { obstacle: :occupied }, false),
    (:press(at), Outcome {}, false),
    (:drag(at, to, :rain), Outcome { ends_pause: true }, false),
    (:use_under_lens(:spade), Outcome { ends_pause: true }, false),
    (:sow_under_lens(:waxcap), Outcome { obstacle: :barren }, false),
    (:mow, Outcome { scene: :refresh, ends_pause: true }, false),
    // This press is on the lens, so the drag after it is no stroke.
    (:press(vec2(700, 330)), Outcome {}, false),
    (:drag(vec2(700, 330), to, :rain), Outcome {}, false),
    (:move_lens(at), Outcome {}, false),
    (:move_view(Motion { x: 0.0, y: 0.0, scale: 2.0 }), Outcome {}, false),
    (:zoom_at_lens(2.0), Outcome {}, false),
    (:start_over(2), Outcome { scene: :remake }, true),
    (:bring_back, Outcome { scene: :remake }, true),
    (:let_go, Outcome {}, true),
  ]

  var world = bare_world()
  for (order, outcome, can_be_blind) in cases {
    expect world.obey(order) == outcome and order.can_be_given_blind() == can_be_blind
  }
}

test "a tap sows under the pointer, even once the window has changed shape" {
  var world = bare_world()
  expect world.obey(:tap(vec2(205, 105), :waxcap)).obstacle is none
    and species_at(world, 20, 10) == :waxcap

  world.resize(vec2(400, 600))
  expect world.obey(:tap(vec2(55, 105), :blewit)).obstacle is none
    and species_at(world, 35, 10) == :blewit
}

test "a tap through the lens sows on the ground that's seen there" {
  var world = bare_world()
  expect world.obey(:tap(vec2(775, 340), :waxcap)).obstacle is none
    and species_at(world, 73, 33) == :waxcap
}

test "a quick stroke brings as much rain as a slow one, and wets all of its path" {
  var world = bare_world()
  drag(edit world, vec2(100, 100), vec2(505, 100), moves: each(1, 150))
  expect world.garden.lawn.rain.drops.size == 41 * 7

  world.advance(1.1)
  for column in 10..=50 {
    expect world.garden.lawn.soil.plots[1000 + column].wet_for > 0
  }

  expect world.garden.lawn.soil.plots[2000..].all(plot => plot.wet_for == 0)
}

test "a short stroke brings rain, even after a long one" {
  var world = bare_world()
  _ = world.obey(:move_view(Motion { x: 0.0, y: 0.0, scale: 5.0 }))
  drag(edit world, vec2(100, 100), vec2(305, 100))
  drops = world.garden.lawn.rain.drops.size
  drag(edit world, vec2(100, 300), vec2(140, 300))
  expect world.garden.lawn.rain.drops.size == drops + 7
}

fn forked_plots(world: World) -> List<Int> {
  List.filled_by(6000, at => at).filter(at => world.garden.lawn.soil.plots[at].holes_for > 0)
}

type Nudge = Int where -80 <= it <= 80

test "a stroke of the fork, quick or slow, makes holes in just the ground within two plots of it" (
  from: (Nudge, Nudge),
  to: (Nudge, Nudge),
  is_slow: Bool,
) {
  var world = bare_world()
  (start, end) = (point(from.0, from.1) + 70, point(to.0, to.1) + 70)
  drag(edit world, start, end, moves: if is_slow { 30 } else { 1 }, tool: :fork)
  expect world.garden.lawn.rain.drops.is_empty()

  // The stroke is measured here at many points along it, in pixels.
  path = List.filled_by(201, k => start.mix(end, F32(k) / 200))
  forked = Set.of(forked_plots(world))
  expect forked.all(at => at % 100 < 18 and at / 100 < 18)
  for row in 0..18 {
    for column in 0..18 {
      center = point(column, row) * 10 + 5
      distance = path.map(pixel => (pixel - center).length()).min() else panic("it has points")
      if (distance - 20).abs() > 0.05 { expect forked.has(row * 100 + column) == (distance < 20) }
    }
  }
}

test "holes last for 30 seconds of the lawn's time, whether it's paused or sped up" {
  var world = bare_world()
  _ = world.obey(:use_under_lens(:fork))
  expect forked_plots(world).has(33 * 100 + 70)
  world.settings.is_paused = true
  world.advance(60)
  world.settings = Settings { is_fast: true }
  world.advance(7.49)
  expect forked_plots(world).has(33 * 100 + 70)
  world.advance(0.02)
  expect forked_plots(world).is_empty()
}

test "one order mows the whole lawn, wherever the view and the lens are" {
  var world = bare_world()
  world.settings.has_weather = false
  for x in [105, 895] { _ = world.obey(:tap(vec2(F32(x), 505), :blewit)) }
  world.advance(12)
  drag(edit world, vec2(5, 505), vec2(995, 505))
  world.advance(4)
  expect world.garden.lawn.mushrooms().any(one => one.at.x < 50)
  expect world.garden.lawn.mushrooms().any(one => one.at.x > 50)

  _ = world.obey(:move_view(Motion { x: 500.0, y: 0.0, scale: 4.0 }))
  _ = world.obey(:mow)
  expect world.garden.lawn.mushrooms().is_empty()
}

test "mown grass grows back over 20 seconds of the lawn's time, whether it's paused or sped up" {
  var world = bare_world()
  expect world.sight(600).shortness == 0
  _ = world.obey(:mow)
  world.settings.is_paused = true
  world.advance(60)
  expect world.sight(600).shortness == 1
  world.settings = Settings { is_fast: true }
  world.advance(4.99)
  expect world.sight(600).shortness > 0
  world.advance(0.02)
  expect world.sight(600).shortness == 0
}

test "mowing again starts the 20 seconds afresh, even with no mushrooms to cut" {
  var world = bare_world()
  world.settings.has_weather = false
  accounts = world.survey().accounts
  _ = world.obey(:mow)
  world.advance(15)
  expect world.sight(600).shortness == 0.25
  _ = world.obey(:mow)
  world.advance(10)
  expect world.sight(600).shortness == 0.5 and world.survey().accounts == accounts
}

test "a lawn comes back as freshly cut as it was, whether or not the new one is mown" {
  var world = bare_world()
  _ = world.obey(:mow)
  world.advance(5)
  _ = world.obey(:start_over(2))
  expect world.sight(600).shortness == 0
  if each(false, true) { _ = world.obey(:mow) }
  world.advance(9)
  _ = world.obey(:bring_back)
  expect world.sight(600).shortness == 0.75
}

test "dragging the lens by its glass or its handle moves it, and brings no rain" {
  var world = bare_world()
  grip = each(vec2(650, 300), vec2(836, 432))
  drag(edit world, grip, grip - vec2(300, 50))
  expect world.lens.center == vec2(400, 280) and world.garden.lawn.rain.drops.is_empty()

  drag(edit world, vec2(400, 280), vec2(-900, 5000))
  expect world.lens.center == vec2(0, 600)
}

test "with the whole lawn laid open, a stroke rains even where the lens was" {
  var world = bare_world()
  world.settings.shows_below = true
  world.advance(2)
  drops = world.garden.lawn.rain.drops.size
  drag(edit world, vec2(700, 330), vec2(600, 330))
  expect world.lens.center == vec2(700, 330) and world.garden.lawn.rain.drops.size > drops
}

test "the lawn runs at ten ticks a second, or at forty, or stands still" {
  var world = bare_world()
  world.advance(1)
  expect world.garden.lawn.now == 10
  world.settings.is_fast = true
  world.advance(1)
  expect world.garden.lawn.now == 50
  world.settings.is_paused = true
  world.advance(1)
  expect world.garden.lawn.now == 50
}

test "without weather, no spores or showers come by themselves" {
  var world = bare_world()
  has_weather = each(true, false)
  world.settings.has_weather = has_weather
  world.advance(25)
  expect (world.garden.lawn.soil.colonies.size > 0) == has_weather
  expect world.garden.lawn.soil.plots.any(plot => plot.wet_for > 0) == has_weather
}

test "zooming keeps the same ground under the pointer, and a tap goes to what's then shown" {
  var world = bare_world()
  _ = world.obey(:move_view(Motion { x: 205.0, y: 105.0, scale: 2.0 }))
  expect world.obey(:tap(vec2(205, 105), :waxcap)).obstacle is none
    and species_at(world, 20, 10) == :waxcap
  expect world.obey(:tap(vec2(405, 105), :blewit)).obstacle is none
    and species_at(world, 30, 10) == :blewit
}

test "a window that's widened after a pan shows no ground beyond the lawn" {
  var world = bare_world()
  world.resize(vec2(400, 600))
  _ = world.obey(:move_view(Motion { x: 200.0, y: 300.0, dx: 900.0 }))
  world.resize(vec2(1000, 600))
  expect world.sight(600).camera.top_left.length() < 0.01
  expect world.obey(:tap(vec2(55, 105), :waxcap)).obstacle is none
    and species_at(world, 5, 10) == :waxcap
}

test "pushed into the window's far corner, the lens still reads the ground and sows on it" {
  var world = bare_world()
  _ = world.obey(:move_lens(vec2(900, 900)))
  expect world.survey().find?.title == "Buried litter"
  expect world.obey(:sow_under_lens(:waxcap)).obstacle is none
    and species_at(world, 99, 59) == :waxcap
}

test "the lens stays in a window that's too small for the toolbar, and so after it has grown" (
  toolbar_top: i16,
) {
  var world = bare_world()
  world.resize(vec2(1, 1))
  world.keep_lens_in_reach(Panels { upper: [], toolbar_top: F32(toolbar_top) })
  world.resize(vec2(1000, 600))
  expect 0 <= world.lens.center.y <= 600
}

test "each day begins in sunlight, and has a night" {
  var world = bare_world()
  world.settings.has_weather = false
  for _ in 0..2 {
    expect world.sight(600).night == 0
    world.advance(110)
    expect world.sight(600).night == 1
    world.advance(50)
  }
}

// A world with a ring that's 20 seconds old, and half a tick more.
fn grown_world() -> World {
  var world = World(Lawn(Layout { columns: 24, rows: 24 }, 1), vec2(240, 240))
  _ = world.obey(:tap(vec2(60, 60), :waxcap))
  world.advance(20.05)
  world
}

test "a second new lawn keeps the first lawn to bring back, unless that has been let go" {
  var world = grown_world()
  first = world.garden.lawn.soil.accounts()
  _ = world.obey(:start_over(2))
  second = world.garden.lawn.soil.accounts()
  is_let_go = each(false, true)
  if is_let_go { _ = world.obey(:let_go) }
  _ = world.obey(:start_over(3))
  expect world.garden.lawn.soil.accounts() != first and world.garden.lawn.soil.accounts() != second

  // Asking twice brings back no more than asking once.
  for _ in 0..2 {
    _ = world.obey(:bring_back)
    expect world.garden.lawn.soil.accounts() == if is_let_go { second } else { first }
  }
}

test "a lawn comes back with its holes and its dead grass as they were" {
  var world = bare_world()
  _ = world.obey(:tap(vec2(205, 205), :champignon))
  world.advance(20)
  drag(edit world, vec2(205, 205), vec2(405, 205), tool: :fork)
  world.advance(1)
  plots = copy world.garden.lawn.soil.plots
  expect plots.any(plot => plot.has_dead_grass and plot.holes_for > 0)

  _ = world.obey(:start_over(2))
  expect world.garden.lawn.soil.plots.all(plot => not plot.has_dead_grass and plot.holes_for == 0)
  world.advance(9)
  _ = world.obey(:bring_back)
  expect world.garden.lawn.soil.plots == plots
}

test "a lawn comes back as close as it was seen, and the lens and the settings stay as they are" {
  var world = bare_world()
  _ = world.obey(:move_view(Motion { x: 205.0, y: 105.0, scale: 2.0 }))
  _ = world.obey(:start_over(2))
  _ = world.obey(:move_lens(vec2(100, 0)))
  world.settings.is_fast = true
  _ = world.obey(:bring_back)
  expect world.lens.center == vec2(800, 330) and world.settings.is_fast
  expect world.obey(:tap(vec2(405, 105), :blewit)).obstacle is none
    and species_at(world, 30, 10) == :blewit
}

// These reach a little way outside the window, as a drag can.
type Pixel = Int where -30 <= it <= 270

type Deed =
  | tap(Pixel, Pixel, Species)
  | stroke(Pixel, Pixel, Pixel, Pixel, Tool)
  | zoom(Pixel, Pixel, u8)
  | pan(i8, i8)
  | move_lens(i8, i8)
  | resize(u8, u8)
  | mow
  | wait(u8)

fn point(x: Int, y: Int) -> Vec2 { vec2(F32(x), F32(y)) }

fn perform(edit world: World, deed: Deed) {
  match deed {
    :tap(x, y, species) => _ = world.obey(:tap(point(x, y), species))
    :stroke(x, y, to_x, to_y, tool) => {
      _ = world.obey(:press(point(x, y)))
      _ = world.obey(:drag(point(x, y), point(to_x, to_y), tool))
    }
    :zoom(x, y, amount) =>
      _ = world.obey(:move_view(Motion { x: F64(x), y: F64(y), scale: F64(amount) / 20.0 }))
    :pan(dx, dy) => _ = world.obey(:move_view(Motion { x: 0.0, y: 0.0, dx: F64(dx), dy: F64(dy) }))
    :move_lens(dx, dy) => _ = world.obey(:move_lens(point(dx, dy)))
    :resize(width, height) => world.resize(point(width, height) + 1)
    :mow => _ = world.obey(:mow)
    :wait(amount) => world.advance(F32(amount) / 50)
  }
}

test "whatever a person does, the world goes on and its ledger balances" (deeds: List<Deed>) {
  set_time_limit(2m)
  var world = World(Lawn(Layout { columns: 24, rows: 24 }, 1), vec2(240, 240))
  supply = world.survey().accounts.litter
  _ = world.obey(:tap(vec2(60, 60), :waxcap))
  for deed in deeds {
    perform(edit world, deed)
    world.advance(0.5)
    accounts = world.survey().accounts
    expect accounts.litter + accounts.reserves + accounts.thread + accounts.mushrooms == supply
  }
}

test "whatever a person does, all that the window shows is lawn, and takes a spore" (
  deeds: List<Deed>,
  x: Pixel,
  y: Pixel,
) {
  set_time_limit(2m)
  var world = World(Lawn(Layout { columns: 24, rows: 24 }, 1), vec2(240, 240))
  for deed in deeds {
    perform(edit world, deed)
    camera = world.sight(240).camera
    (low, high) = (camera.top_left, camera.top_left + camera.size)
    expect min(low.x, low.y) > -0.01 and max(high.x, high.y) < 24.01
    expect world.survey().find is not none
  }

  // Every spore that reaches the lawn leaves a landing, whether or not it takes hold.
  landed = world.garden.lawn.landings.size
  _ = world.obey(:tap(point(x, y), :waxcap))
  _ = world.obey(:sow_under_lens(:waxcap))
  expect world.garden.lawn.landings.size == landed + 2
}

test "whatever came before it, a stroke of the spade digs where it begins" (
  deeds: List<Deed>,
  by: (i8, i8),
) {
  set_time_limit(2m)
  var world = World(Lawn(Layout { columns: 24, rows: 24 }, 1), vec2(240, 240))
  for deed in deeds { perform(edit world, deed) }

  // On a new lawn no earlier trench can pass for this one. The lens is put out of the way.
  world.resize(vec2(840, 500))
  world.start_over(1)
  _ = world.obey(:move_lens(vec2(900, 900)))
  start = vec2(200, 200)
  _ = world.obey(:press(start))
  _ = world.obey(:drag(start, start + point(by.0, by.1) / 8, :spade))
  plot = world.garden.lawn.layout.plot_at(world.garden.viewport.place_under(start))
    else panic("it's in view")
  expect world.garden.lawn.soil.plots[plot].barren_for > 0
}

test "whatever is done on a new lawn, the old one comes back whole, and grows as it would have" (
  deeds: List<Deed>,
  is_replaced_again: Bool,
) {
  set_time_limit(2m)
  var world = grown_world(), undisturbed = grown_world()
  _ = world.obey(:start_over(2))
  for deed in deeds { perform(edit world, deed) }
  if is_replaced_again { _ = world.obey(:start_over(3)) }
  window = world.lens.window
  _ = world.obey(:bring_back)

  undisturbed.resize(window)
  expect world.sight(240).camera == undisturbed.sight(240).camera

  // This takes it through showers and wild spores, and into the dusk.
  for seconds in [F32(0), 0.06, 45] {
    world.advance(seconds)
    undisturbed.advance(seconds)
    expect world.garden.lawn.soil == undisturbed.garden.lawn.soil
    expect world.garden.lawn.hyphae.strands == undisturbed.garden.lawn.hyphae.strands
    (sight, expected) = (world.sight(240), undisturbed.sight(240))
    expect (sight.tick, sight.night, sight.cloud) == (expected.tick, expected.night, expected.cloud)
  }

  expect world.sight(240).night > 0
}
