// The editor's board: what's painted on it, and what each gesture on it means.
import page
import ../camera { Camera }
import ../game
import ../hex { Hex }
import ../paint/brush { Pen }
import ../paint/figures
import ../paint/ground
import ../paint/light
import ../paint/marks
import ../paint/sidewinder
import ../point { Point, center_of }
import ../pose
import ../stage { Scenery }
import ../surface { Surface }
import ./cursor { Way, spot_at }
import ./editor

live scenery = Scenery { sketch: editor.layout.sketch(), hour: game.level.hour }

fn paint(pen: Pen, camera: Camera, seconds: F64) {
  (sun, now) = (light.at(game.level.hour), pose.at_rest(editor.desert))
  ground.paint_burrows(pen, editor.desert.terrain.value, sun)
  figures.paint(pen, now.figures, sun, seconds)
  sidewinder.paint(pen, now.joints, sun, seconds)
  marks.paint_new_snake(pen, camera, editor.picked.map(center_of))
  if editor.cursor is some(spot) { marks.paint_cursor(pen, center_of(spot)) }
}

// The board takes the focus, so that Enter picks there and doesn't press a button.
pub fn step(way: Way) {
  Window.focus("board")
  from = editor.cursor else return editor.aim(editor.layout.pieces.keys()[0])
  box = page.rect("#board") else return
  camera = Camera.fitting(editor.desert.terrain.value, Point { x: box.width, y: box.height })
  editor.aim(
    cursor.next_to(
      editor.layout,
      from,
      if camera.is_turned { cursor.on_turned_board(way) } else { way },
    )
  )
}

fn aim_at(place: Point) { editor.aim(spot_at(editor.layout, place)) }

fn pick(chosen: Hex?) {
  if chosen is some(spot) { editor.pick(spot) }
}

// A press only aims, and the pick is where it ends.
pub view Easel() {
  <Surface
    aria-label="Your level. The arrow keys choose a spot, and Enter picks it."
    autofocus
    class.pointing={editor.cursor is not none}
    terrain={editor.desert.terrain}
    scenery={() => @scenery}
    paint={paint}
    on.press={aim_at(value)}
    on.point={aim_at(value.place)}
    on.release={pick(spot_at(editor.layout, value.place))}
    on.interrupt={editor.aim(none)}
    on.mouse_leave={editor.aim(none)}
    on.pick_key={pick(editor.cursor)}
  />
}
