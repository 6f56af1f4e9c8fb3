// Fits a clearing into the canvas, and converts between the picture's units and the screen's
// pixels.
import ./point { Point, center_of }
import ./terrain { Terrain }

// On a tall screen the picture is given a quarter turn, so that the spots are larger.
pub data Camera { size: Point, middle: Point, zoom: F64, is_turned: Bool }

pub fn Camera.fitting(terrain: Terrain, size: Point) -> Camera {
  centers = terrain.spots.keys().map(center_of)
  (left, right) = extent(centers.map(center => center.x))
  (top, bottom) = extent(centers.map(center => center.y))

  // A small screen has less room to spare around the outermost spots.
  margin = if min(size.x, size.y) < 500.0 { 1.4 } else { 2.1 }
  (across, down) = (right - left + margin, bottom - top + margin)
  level_zoom = min(size.x / across, size.y / down)
  turned_zoom = min(size.x / down, size.y / across)
  is_turned = size.y > size.x and turned_zoom > level_zoom
  Camera {
    size,
    middle: Point { x: left + right, y: top + bottom } / 2.0,
    zoom: max(if is_turned { turned_zoom } else { level_zoom }, 1.0),
    is_turned,
  }
}

fn extent(values: [F64]) -> (F64, F64) {
  var low = F64.infinity(), high = -F64.infinity()
  for value in values {
    low = min(low, value)
    high = max(high, value)
  }

  (low, high)
}

pub fn Camera.to_screen(self, place: Point) -> Point {
  offset = (place - @middle) * @zoom
  @size / 2.0 + (if @is_turned { Point { x: -offset.y, y: offset.x } } else { offset })
}

pub fn Camera.to_picture(self, pixel: Point) -> Point {
  offset = (pixel - @size / 2.0) / @zoom
  @middle + (if @is_turned { Point { x: offset.y, y: -offset.x } } else { offset })
}

// Half the width and half the height of all that shows, in the picture's units.
pub fn Camera.reach(self) -> Point {
  half = @size / (2.0 * @zoom)
  if @is_turned { Point { x: half.y, y: half.x } } else { half }
}
