// What the page says about the lawn in words and figures.
import shading { Vec2 }
import ./life/hyphae { Fusion }
import ./life/lawn { Lawn }
import ./rules/soil { Accounts, Soil, least_litter, mushroom_cost }

pub data Caption { title: Text, detail: Text, advice: Text? = none }

// `find` is what's under the middle of the lens, and `news` is the latest fusion, if it's recent.
pub data Survey { accounts: Accounts, find: Caption?, news: Caption? }

pub fn Survey.new(lawn: Lawn, under_lens: Vec2) -> Survey {
  Survey {
    accounts: lawn.soil.accounts(),
    find: describe_place(lawn, under_lens),
    news: lawn.hyphae.fusions.last().map(describe_fusion),
  }
}

fn describe_place(lawn: Lawn, place: Vec2) -> Caption? {
  at = try lawn.layout.plot_at(place)
  plot = lawn.soil.plots[at]
  if plot.thread is some(thread) {
    return Caption {
      title: "{thread.species.label} colony",
      detail: describe_reserves(lawn.soil.reserves(thread.colony)),
      advice: advice_for(lawn.soil, at),
    }
  }

  if plot.barren_for > 0 {
    Caption { title: "Barren ground", detail: "Nothing grows here until it heals" }
  } else if plot.litter < least_litter {
    Caption { title: "Exhausted ground", detail: "Too little litter to feed a thread" }
  } else {
    Caption { title: "Buried litter", detail: "{plot.litter} crumbs, enough for a spore" }
  }
}

fn advice_for(soil: Soil, at: Size) -> Text? {
  plot = soil.plots[at]
  if soil.is_sealed(at) { return "Sheds the rain. Fork it, then water it." }
  if plot.has_dead_grass and plot.holes_for > 0 { return "Forked. Now water it." }
  none
}

fn describe_reserves(reserves: Int) -> Text {
  mushrooms = (reserves / mushroom_cost).with_noun("mushroom", "mushrooms")
  worth = if reserves < mushroom_cost { "too little to fruit" } else { "enough for {mushrooms}" }
  "{reserves.with_commas()} in reserve, {worth}"
}

fn describe_fusion(fusion: Fusion) -> Caption {
  sum = "{fusion.brought.0.with_commas()} + {fusion.brought.1.with_commas()}"
  Caption {
    title: "{fusion.species.label} colonies fused",
    detail: "Reserves: {sum} = {fusion.pooled.with_commas()}",
  }
}
