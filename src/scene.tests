// Draws only a road's first bend, as it looks from this far before it.
fn first_bend(road: Road, weather: Weather, meters: Int) -> Picture {
  bend = road.features.first_where(each => each.hazard is :bend(_, _)) else panic("no bend")
  car = Pose { distance: F64(bend.at - meters) }
  var scene = Scene(Picture(Frame.new((160, 40)), weather.haze), road, weather, car)
  for strip in bend.at / strip_length + 1..bend.end / strip_length { scene.draw_strip(road, strip) }
  scene.picture
}

test "a bend 40 m ahead shows in daylight, and not in fog" {
  for weather in Weather.all {
    blank = Picture(Frame.new((160, 40)), weather.haze)
    expect (first_bend(Road(7), weather, 40) == blank) == (weather is :fog)
  }
}

test "any part of the road can be drawn at any size" (columns: u8, rows: u8, tenths: u16) {
  var frame = Frame.new((Int(columns), Int(rows) / 4))
  draw(edit frame, :color, Road(7), each(Weather.all), Pose {
    distance: F64(tenths % 22000) / 10.0,
  })
}

test "the ghost shows when it's just ahead, and is lost in the fog further on" {
  var views = List<List<List<tui.Run>>>()
  for ghost in [none, some(Pose { distance: 30.0 }), some(Pose { distance: 70.0 })] {
    var frame = Frame.new((80, 20))
    draw(edit frame, :color, Road(7), :fog, Pose { distance: 20.0 }, ghost)
    views.push(frame.runs())
  }

  expect views[1] != views[0] and views[2] == views[0]
}
