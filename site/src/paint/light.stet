// The colors and shadows of each time of day.
import ../level { Hour }
import ../point { Point }

// `slant` is where the shadow of something one unit high falls.
pub data Light { sand: Text, near_dune: Text, far_dune: Text, shadow: Text, slant: Point }

pub fn at(hour: Hour) -> Light {
  match hour {
    :morning => Light {
      sand: "#edc590",
      near_dune: "#e6b078",
      far_dune: "#cf8760",
      shadow: "rgb(105 52 40 / 0.3)",
      slant: Point { x: 0.55, y: 0.6 },
    }
    :noon => Light {
      sand: "#f1cb7c",
      near_dune: "#ecb75c",
      far_dune: "#d98d3c",
      shadow: "rgb(110 55 15 / 0.32)",
      slant: Point { x: 0.15, y: 0.65 },
    }
    :dusk => Light {
      sand: "#e6b394",
      near_dune: "#c4847a",
      far_dune: "#7a4e72",
      shadow: "rgb(70 30 75 / 0.34)",
      slant: Point { x: -0.75, y: 0.55 },
    }
  }
}
