// Where the plots are. A place on the lawn is measured in plots from its top left corner.
import random { Rng }
import shading { Vec2, clamp, round, sqrt, vec2 }
import ../geometry { distance_to_line }
import ../rules/plot { are_touching }
import ../rules/soil { Soil }

pub type Side = Int where 1 <= it <= 1024
pub data Layout { columns: Side, rows: Side }

// A lawn that has the shape of a window. A small window gets fewer plots, so that they aren't tiny.
pub fn Layout.fitting(window: Vec2) -> Layout {
  area = max(window.x * window.y, 1)
  size = (window * sqrt(clamp(area / 60, 7000, 17_000) / area)).map(round)
  Layout { columns: size.x.to_int_clamped(24, 400), rows: size.y.to_int_clamped(24, 400) }
}

pub fn Layout.size(self) -> Vec2 { vec2(F32(@columns), F32(@rows)) }

pub fn Layout.plot_count(self) -> Size { @columns * @rows }

// The soil has the rows and columns that the layout says.
pub spec fn is_laid_out(layout: Layout, soil: Soil) -> Bool {
  soil.columns == layout.columns and soil.plots.size == layout.plot_count()
}

// This is none for a place that's off the lawn.
pub fn Layout.plot_at(self, place: Vec2) -> Size? {
  (column, row) = (try place.x.floor().to_int(), try place.y.floor().to_int())
  if 0 <= column < @columns and 0 <= row < @rows { row * @columns + column } else { none }
}

pub fn Layout.center_of(self, plot: Size) -> Vec2 {
  vec2(F32(plot % @columns), F32(plot / @columns)) + 0.5
}

pub fn Layout.random_place(self, edit rng: Rng) -> Vec2 {
  vec2(F32(rng.float()), F32(rng.float())) * @size()
}

// The plots whose centers are inside a circle.
pub fn Layout.plots_within(self, center: Vec2, radius: F32) -> List<Size> {
  claim every plot in result { plot < @plot_count() }

  (low, high) = (center - radius, center + radius + 1)
  var found = List<Size>()
  for row in low.y.to_int_clamped(0, @rows)..high.y.to_int_clamped(0, @rows) {
    for column in low.x.to_int_clamped(0, @columns)..high.x.to_int_clamped(0, @columns) {
      plot = row * @columns + column
      if (@center_of(plot) - center).length() <= radius { found.push(plot) }
    }
  }

  found
}

// The plots whose centers are within a distance of the straight line between two places.
pub fn Layout.plots_along(self, from: Vec2, to: Vec2, reach: F32) -> List<Size> {
  claim every plot in result { plot < @plot_count() }

  around = @plots_within(from.mix(to, 0.5), (to - from).length() / 2 + reach + 1)
  around.filter(plot => distance_to_line(@center_of(plot), from, to) <= reach)
}

// The plots whose centers are within `steps` and a half of a plot's own. This keeps to whole
// numbers, so that its answer can be proved.
pub fn Layout.plots_around(self, plot: Size, steps: Side) -> List<Size> {
  claim every near in result { near < @plot_count() and @are_within(plot, near, steps) }
  claim every near in 0..@plot_count() {
    if @are_within(plot, near, steps) { result.has(near) }
  }

  (own_row, own_column) = (plot / @columns, plot % @columns)
  prove every near in 0..@plot_count() {
    if @are_within(plot, near, steps) {
      -steps <= near / @columns - own_row <= steps
        and -steps <= near % @columns - own_column <= steps
    }
  }

  var found = List<Size>()
  for row in max(own_row - steps, 0)..min(own_row + steps + 1, @rows) {
    for column in max(own_column - steps, 0)..min(own_column + steps + 1, @columns) {
      invariant every near in 0..@plot_count() {
        if (near / @columns < row or (near / @columns == row and near % @columns < column))
            and @are_within(plot, near, steps) {
          found.has(near)
        }
      }

      (down, across) = (row - own_row, column - own_column)
      if down * down + across * across <= steps * (steps + 1) {
        found.push(row * @columns + column)
      }
    }
  }

  found
}

// A plot and the eight around it, or fewer at the lawn's edge.
pub fn Layout.plots_touching(self, plot: Size) -> List<Size> {
  claim every near in result { near < @plot_count() and are_touching(plot, near, @columns) }
  claim every near in 0..@plot_count() {
    if are_touching(plot, near, @columns) { result.has(near) }
  }

  @plots_around(plot, 1)
}

// Whether two plots' centers are at most `steps` and a half apart. It measures in halves of a plot.
pub spec fn Layout.are_within(self, a: Int, b: Int, steps: Int) -> Bool {
  (down, across) = (2 * (b / @columns - a / @columns), 2 * (b % @columns - a % @columns))
  down * down + across * across <= (2 * steps + 1) * (2 * steps + 1)
}
