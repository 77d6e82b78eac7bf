// Works the mouse and the fingers. Places are in plots of the usual window.
import shading { Vec2 }
import test_tabs { BrowserTab, css }
import ./windows { large_scale, plot_pixels }

pub fn point_at(tab: BrowserTab, place: Vec2) {
  tab.point_at(css("canvas"), F64(place.x * plot_pixels), F64(place.y * plot_pixels))
}

pub fn tap(tab: BrowserTab, place: Vec2) { drag(tab, [place]) }

pub fn drag(tab: BrowserTab, path: [Vec2]) {
  point_at(tab, path[0])
  tab.pointer_down()
  for place in path[1..] { point_at(tab, place) }
  tab.pointer_up()
}

pub fn drag_in_large(tab: BrowserTab, from: Vec2, to: Vec2) {
  drag(tab, [from * large_scale, to * large_scale])
}

pub fn put_finger(tab: BrowserTab, finger: Int, place: Vec2) {
  (x, y) = (F64(place.x * plot_pixels), F64(place.y * plot_pixels))
  tab.finger_down(css("canvas"), x, y, finger: finger)
}

pub fn slide_finger(tab: BrowserTab, finger: Int, place: Vec2) {
  (x, y) = (F64(place.x * plot_pixels), F64(place.y * plot_pixels))
  tab.finger_move(css("canvas"), x, y, finger: finger)
}
