fn leave_alone(edit lawn: Lawn, edit weather: Weather, seconds: Int) {
  for _ in 0..seconds * ticks_per_second {
    lawn.tick()
    weather.tick(edit lawn)
  }
}

test "a bare lawn comes to life by itself, and still has rings and mushrooms after 20 minutes" {
  set_time_limit(2m)
  layout = each(Layout { columns: 100, rows: 60 }, Layout { columns: 50, rows: 100 })
  var lawn = Lawn(layout, 3), weather = Weather(layout, 3)
  var seen = Set<Species>()
  for _ in 0..10 {
    var most_mushrooms = 0
    for _ in 0..12 {
      leave_alone(edit lawn, edit weather, 10)
      most_mushrooms = max(most_mushrooms, lawn.mushrooms().size)
      for standing in lawn.mushrooms() { _ = seen.add(standing.species) }
    }

    expect most_mushrooms >= 20
    expect lawn.soil.colonies.size < 20 and lawn.rain.drops.size < 1000
  }

  expect seen.size == Species.all.size
}
