import ./levels { levels }

test "every spot fits on the screen, and a pixel leads back to its place" {
  terrain = levels[each(0..levels.size)].start().terrain
  size = each(Point { x: 1280.0, y: 600.0 }, Point { x: 360.0, y: 520.0 })
  camera = Camera.fitting(terrain.value, size)
  half_spot = camera.zoom / 2.0
  for spot in terrain.spots.keys() {
    pixel = camera.to_screen(center_of(spot))
    expect half_spot < pixel.x < size.x - half_spot and half_spot < pixel.y < size.y - half_spot
    expect camera.to_picture(pixel).distance_to(center_of(spot)) < 0.000001
  }
}

test "on a phone, each spot is wide enough for a finger" {
  terrain = levels[each(0..levels.size)].start().terrain
  expect Camera.fitting(terrain.value, Point { x: 360.0, y: 520.0 }).zoom >= 44.0
}
