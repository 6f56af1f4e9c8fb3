// The loop that paints a board, whether it's the game's or the editor's.
import browser
import ./camera { Camera }
import ./game
import ./level { Hour }
import ./paint/brush { Pen }
import ./paint/ground
import ./paint/light
import ./point { Point }
import ./sketch

pub data Scenery { sketch: Text, hour: Hour }

// All that the ground's picture depends on.
data Setting { scenery: Scenery, size: Point, density: F64 }

fn setting_of(canvas: HTMLCanvasElement, take scenery: Scenery) -> Setting {
  Setting {
    scenery,
    size: Point { x: F64(canvas.client_width), y: F64(canvas.client_height) },
    density: min(window.device_pixel_ratio, 2.0),
  }
}

// The ground takes a while to paint, so it's kept on a second canvas until its setting changes.
// `paint` adds the rest, for a time in seconds.
pub fn animate(canvas: HTMLCanvasElement, scenery: fn() -> Scenery, paint: fn(Pen, Camera, F64)) {
  backdrop = document.create_element("canvas")
  var milliseconds = 0.0
  loop {
    setting = setting_of(canvas, scenery())
    terrain = (sketch.read(setting.scenery.sketch) else panic("a sketch is wrong")).terrain
    camera = Camera.fitting(terrain.value, setting.size)
    ground_pen = brush.prepare(backdrop, camera, setting.density)
    ground.paint(ground_pen, terrain.value, camera, light.at(setting.scenery.hour))

    pen = brush.prepare(canvas, camera, setting.density)
    loop {
      cover(pen, backdrop)
      paint(pen, camera, if game.prefers_stillness() { 0.0 } else { milliseconds / 1000.0 })
      milliseconds = await Window.next_frame()

      // A browser that's short of memory may wipe a canvas, which also resets its pen.
      if setting_of(canvas, scenery()) != setting or pen.get_transform().is_identity { break }
    }
  }
}

fn cover(pen: Pen, backdrop: HTMLCanvasElement) {
  pen.save()
  pen.reset_transform()
  pen.draw_image(backdrop, 0, 0)
  pen.restore()
}
