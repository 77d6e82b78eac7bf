import shading { vec2 }
import ./life/helpers { fork_at, ring_at, soak, sown }

expect describe_reserves(1199) == "1,199 in reserve, too little to fruit"
expect describe_reserves(1200) == "1,200 in reserve, enough for 1 mushroom"
expect describe_reserves(4700) == "4,700 in reserve, enough for 3 mushrooms"

test "a walk across two rings finds each kind of ground in turn" {
  var lawn = sown([(vec2(28, 30), :blewit), (vec2(52, 30), :waxcap)])
  lawn.run(42)
  expect [2, 15, 23, 65, 99].map(x => Survey(lawn, vec2(F32(x), 30)).find?.title else "nothing")
    == ["Buried litter", "Blewit colony", "Exhausted ground", "Waxcap colony", "nothing"]
  expect [39, 40, 41].any(x => Survey(lawn, vec2(F32(x), 30)).find?.title == "Barren ground")
}

test "the news of a fusion gives its sum" {
  fusion = Fusion {
    at: vec2(0, 0),
    tick: 0,
    species: :waxcap,
    colony: 0,
    brought: (1500, 20),
    pooled: 1520,
  }

  expect describe_fusion(fusion)
    == Caption { title: "Waxcap colonies fused", detail: "Reserves: 1,500 + 20 = 1,520" }
}

fn advice_in_row_30(lawn: Lawn, column: Int) -> Text? {
  Survey(lawn, vec2(F32(column), 30) + 0.5).find?.advice
}

test "the lens says to fork sealed ground, then to water it, and then nothing more" {
  var lawn = ring_at(60)
  expect Survey(lawn, vec2(54.5, 30.5)).find == Caption {
    title: "Champignon colony",
    detail: describe_reserves(lawn.soil.reserves(0)),
    advice: "Sheds the rain. Fork it, then water it.",
  }

  // Forked grass that's alive needs no water.
  for column in [54, 58, 40] { fork_at(edit lawn, column, 30) }
  lawn.run(2)
  expect advice_in_row_30(lawn, 54) == "Forked. Now water it."
  expect [57, 40, 22].all(column => advice_in_row_30(lawn, column) is none)

  soak(edit lawn)
  lawn.run(6)
  expect advice_in_row_30(lawn, 54) is none
  expect advice_in_row_30(lawn, 25) == "Sheds the rain. Fork it, then water it."
}

test "the lens has no advice for dead grass that a trench has already unsealed" {
  var lawn = ring_at(60)
  lawn.dig(vec2(51.5, 30.5))
  expect lawn.soil.plots[30 * 80 + 53].has_dead_grass and advice_in_row_30(lawn, 53) is none
}
