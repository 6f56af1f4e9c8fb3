// The parts of the desert that never move.
import ./hex { Hex }

pub table Ground | is_open: Bool {
  outside        | false
  stone          | false
  sand           | true
  shade          | true
  burrow         | true
}

claim every ground: Ground { ground.is_open == (ground != :stone and ground != :outside) }

// A spot that isn't listed is outside the clearing.
pub data Terrain { spots: Map<Hex, Ground> = Map() }

pub fn Terrain.at(self, spot: Hex) -> Ground { @spots.get(spot) else :outside }

pub fn Terrain.all(self, wanted: Ground) -> List<Hex> {
  @spots.keys().filter(spot => @at(spot) == wanted)
}
