import ../life/helpers { ring_at, soak }
import ../rules/soil { barren_ticks }
import ../rules/species { Species }

test "digging a trench again doesn't bring its grass back" {
  var lawn = Lawn(Layout { columns: 5, rows: 5 }, 1)
  lawn.dig(vec2(2.5, 2.5))
  lawn.run(3)
  lawn.dig(vec2(2.5, 2.5))
  lawn.tick()
  expect ground_texel(lawn.soil.plots[12]).a >= 1
}

test "ground never looks less bare for having longer to heal" {
  bareness =
    List.filled_by(barren_ticks + 1, left => ground_texel(Plot { litter: 200, barren_for: left }).a)
  expect bareness[0] == 0 and bareness[barren_ticks] >= 1
  for left in 1..=barren_ticks {
    expect saturate(bareness[left]) >= saturate(bareness[left - 1])
  }
}

test "a Champignon has a dead band just inside its dark one, and a hollow that's neither" {
  lawn = ring_at(60)
  [dead, dark, hollow] = [53, 57, 40].map(column => band_texel(lawn.soil.plots[30 * 80 + column]))
    else panic("there are three")

  expect dead.g == 1 and (dark.r, dark.g) == (1, 0) and (hollow.r, hollow.g) == (0, 0)
}

test "a Blewit and a Parasol have just a dark band, and a Waxcap has none" {
  species = each(Species.waxcap, Species.blewit, Species.parasol)
  var lawn = ring_at(60, species: species)
  soak(edit lawn)
  lawn.run(5)
  bands = lawn.soil.plots.map(band_texel)
  expect bands.all(band => band.g == 0)
  expect if species == :waxcap {
    bands.all(band => band.r == 0)
  } else {
    bands.count(band => band.r == 1) > 300
  }

  // Flowers go by this, and still close over every species.
  expect ground_texel(lawn.soil.plots[30 * 80 + 57]).g == 1
}
