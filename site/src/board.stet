// The canvas, and the loop that paints it.
import browser
import ./camera { Camera }
import ./levels { levels }
import ./paint/brush
import ./paint/ground
import ./paint/light
import ./paint/figures
import ./paint/sidewinder
import ./pose
import ./point { Point }

fn paint(canvas: HTMLCanvasElement) {
  level = levels[13]
  terrain = level.start().terrain
  size = Point { x: F64(canvas.client_width), y: F64(canvas.client_height) }
  camera = Camera.fitting(terrain.value, size)
  pen = brush.prepare(canvas, camera, window.device_pixel_ratio)
  ground.paint(pen, terrain.value, camera, light.at(level.hour))
  now = pose.at_rest(level.start())
  figures.paint(pen, now.figures, light.at(level.hour), 0.0)
  sidewinder.paint(pen, now.joints, light.at(level.hour), 0.0)
}

pub view Board() {
  <canvas role="img" aria-label="The desert" on.mount={paint(element)}></canvas>
}
