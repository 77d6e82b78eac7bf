// Grows the opening lawn for every window whose sides are 320 to 8,192 pixels, and whose longer
// side is at most four times the shorter. It takes about ten minutes on four cores.
//
//     stet build slow/opening.stet -o tmp/opening && tmp/opening
import parallel
import shading { vec2 }
import ../site/src/life/layout { Layout }
import ../site/src/life/opening
import ../site/src/rules/species { Species }

// Many windows have the same lawn.
fn every_layout() -> List<Layout> {
  var seen = Set<Layout>(), layouts = List<Layout>()
  for width in 320..=8192 {
    for height in max(320, width.ceil_div(4))..=min(8192, 4 * width) {
      layout = Layout.fitting(vec2(F32(width), F32(height)))
      if seen.add(layout) { layouts.push(layout) }
    }
  }

  layouts
}

// This is kept apart from the page's own `has_every_ring`, so that one slip can't change both.
fn lacks_a_ring(layout: Layout) -> Bool {
  plots = opening.grow(layout).soil.plots
  not plots.any(plot => plot.has_dead_grass and plot.bleaching == 30)
    or Species.all.any(species => {
      plots.count(plot => plot.mushroom?.species == species) < 10
        or not plots.any(plot => plot.thread?.species == species)
    })
}

fn main() -> u8 {
  layouts = every_layout()
  lacking = parallel.filter(layouts, layout => lacks_a_ring(layout))
  for Layout { columns, rows } in lacking { Console.print("{columns} by {rows} lacks a ring") }
  Console.print("{lacking.size} of {layouts.size} opening lawns lack a ring.")
  if lacking.is_empty() { 0 } else { 1 }
}
