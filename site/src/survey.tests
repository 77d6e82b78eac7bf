import shading { vec2 }
import ./life/layout { Layout }

expect describe_reserves(1199) == "1,199 in reserve, too little to fruit"
expect describe_reserves(1200) == "1,200 in reserve, enough for 1 mushroom"
expect describe_reserves(4700) == "4,700 in reserve, enough for 3 mushrooms"

test "a walk across two rings finds each kind of ground in turn" {
  var lawn = Lawn(Layout { columns: 80, rows: 60 }, 1)
  _ = lawn.sow(vec2(28, 30), :blewit)
  _ = lawn.sow(vec2(52, 30), :waxcap)
  lawn.run(42)
  expect [2, 15, 23, 65, 99].map(x => Survey(lawn, vec2(F32(x), 30)).find?.title else "nothing")
    == ["Buried litter", "Blewit colony", "Exhausted ground", "Waxcap colony", "nothing"]
  expect [39, 40, 41].any(x => Survey(lawn, vec2(F32(x), 30)).find?.title == "Barren ground")
}

test "the news of a fusion gives its sum" {
  fusion = Fusion {
    at: vec2(0, 0),
    tick: 0,
    species: :waxcap,
    colony: 0,
    brought: (1500, 20),
    pooled: 1520,
  }

  expect describe_fusion(fusion)
    == Caption { title: "Waxcap colonies fused", detail: "Reserves: 1,500 + 20 = 1,520" }
}
