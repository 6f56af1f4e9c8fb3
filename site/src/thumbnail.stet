// A level at the size of a stamp.
import ./camera { Camera }
import ./desert { Desert }
import ./hex { Hex }
import ./point { Point, center_of }
import ./terrain { Ground }

table color_of(ground: Ground) -> Literal {
  :stone  => "#d8431a"
  :shade  => "#4a6a94"
  :burrow => "#22110e"
  else    => "#edc590"
}

pub view Thumbnail(desert: Desert) {
  live camera = Camera.fitting(desert.terrain.value, Point { x: 80.0, y: 56.0 })
  live body = desert.snake.segments.map(spot => @camera.to_screen(center_of(spot)))

  <svg class="thumbnail" viewBox="0 0 80 56" aria-hidden="true">
    for i, spot in desert.terrain.spots.keys() key i {
      <Dot camera={@camera} spot={spot} radius={0.54} color={color_of(desert.terrain.at(spot))}/>
    }
    for i, thing in desert.things key i {
      color: Literal = if thing.kind == :beetle { "#0a8585" } else { "#7f8592" }
      <Dot camera={@camera} spot={thing.spot} radius={0.36} color={color}/>
    }
    <polyline
      points={@body.map(at => "{at.x},{at.y}").join(" ")}
      stroke-width={@camera.zoom * 0.55}
    />
  </svg>
}

view Dot(camera: Camera, spot: Hex, radius: F64, color: Literal) {
  at = camera.to_screen(center_of(spot))

  <circle cx={at.x} cy={at.y} r={radius * camera.zoom} fill={color}/>
}
