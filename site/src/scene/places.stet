// Where each listener stands. The six who have stayed longest form the ring, the next ten stand
// behind them, and the rest stand at the back with anyone who has just stopped.
import ../rules/listener { Listener }

// `across` is a fraction of the picture's width from its middle, and `y` is where the feet go.
pub data Spot { across: F64, y: F64 }

pub data Place { row: Size, index: Size }

// Each row is mirrored, and fills in this order.
pub const rows: List<List<Spot>> = [
  mirrored([(0.125, 420.0), (0.23, 436.0), (0.33, 462.0)]),
  mirrored([(0.055, 322.0), (0.175, 328.0), (0.28, 342.0), (0.38, 366.0), (0.45, 420.0)]),
  mirrored([
    (0.115, 238.0), (0.23, 242.0), (0.335, 252.0), (0.43, 272.0), (0.035, 224.0), (0.17, 220.0),
    (0.285, 222.0),
  ]),
]

fn mirrored(half: [(F64, F64)]) -> List<Spot> {
  half.flat_map(((across, y)) => [Spot { across: -across, y }, Spot { across, y }])
}

pub fn Place.spot(self) -> Spot { rows[@row][@index] }

// Returns -1 if the nearer way off the street is to the left, and 1 if it's to the right.
pub fn Spot.side(self) -> F64 {
  if @across < 0.0 { -1.0 } else { 1.0 }
}

// Things further up the picture are further away.
pub fn Spot.scale(self) -> F64 { 0.86 + (@y - 230.0) * 0.001 }

// Gives a place to everyone who's present. Nobody moves unless they've earned a nearer row.
pub fn arrange(crowd: [Listener], before: Map<Int, Place>) -> Map<Int, Place> {
  var places = Map<Int, Place>()
  wanted = rows_for(crowd)
  for id, row in wanted {
    if before.get(id) is some(place) and place.row == row { places[id] = place }
  }

  for id, row in wanted {
    if places.has(id) { continue }
    var place = Place { row, index: 0 }
    while places.any((_, taken) => taken == place) { place.index += 1 }
    places[id] = place
  }

  places
}

fn rows_for(crowd: [Listener]) -> Map<Int, Size> {
  var wanted = Map<Int, Size>()
  for id, listener in crowd {
    if not listener.is_present() { continue }
    ahead = wanted.size
    wanted[id] = if listener.stayed() == 0 or ahead >= rows[0].size + rows[1].size {
      2
    } else if ahead >= rows[0].size {
      1
    } else {
      0
    }
  }

  wanted
}
