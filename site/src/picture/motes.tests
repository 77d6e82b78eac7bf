import shading { Camera2d, black }
import ../life/weather { Cloud }

const foot = vec2(20, 30)

fn sight_at(tick: Int, night: F32) -> Sight {
  Sight {
    camera: Camera2d { top_left: Vec2.zero(), size: vec2(100, 70) },
    pixel: 0.1,
    tick: F32(tick),
    seconds: 0,
    cloud: Cloud { at: Vec2.zero(), velocity: Vec2.zero(), radius: 1 },
    cloudiness: 0,
    night,
    shortness: 0,
  }
}

// Where one waxcap's spore is at each tick of 20 seconds. The plot decides its luck.
fn flight(plot: Size, food: Int, night: F32) -> List<Mote> {
  mushrooms = [Standing { plot, at: foot, species: :waxcap, food }]
  List.filled_by(200, tick => tick).flat_map(tick => shed_by(mushrooms, sight_at(tick, night)))
}

test "a mushroom sheds spores only after dark, and only once it's ripe" {
  expect flight(7, 600, 0).is_empty()
  expect flight(7, mushroom_cost, 1).all(mote => mote.light == black)
  expect flight(7, 600, 1).count(mote => mote.light.r > 0.5) > 100
}

test "a spore drifts up from its cap in its species' color, and fades before it starts over" (
  plot: u16,
) {
  motes = flight(plot, 600, 1)
  expect motes.size == 200
  for k in 1..motes.size {
    (before, after) = (motes[k - 1], motes[k])
    expect after.light.r >= after.light.g and after.light.r >= after.light.b
    if after.at.y >= before.at.y {
      expect (after.at - (foot - vec2(0, 2))).length() < 0.5
      expect before.at.y < foot.y - 8 and before.light.r < 0.2 and after.light.r < 0.2
    }
  }
}
