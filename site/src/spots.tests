import ./fixtures { Letters, ink_of }
import ./silhouette { Silhouette }

const wedge = "M 100 100 L 260 120 L 250 190 L 110 140 Z"

fn piece_of(letters: Int) -> Piece {
  ink = ink_of([Letters { count: 1 }, Letters { count: letters, top: 25.0, bottom: 90.0 }])
  Piece { word: "word", share: 1.0, bias: 0.5, ink }
}

fn distance(home: Spot, column: Int, row: Int) -> Int {
  (column - home.column).pow(2) + (row - home.row).pow(2)
}

// The search takes short cuts, and a wrong one would list a word that had room.
test "the search finds the nearest spot that fits, and gives up only if there's none" {
  set_time_limit(120s)
  room = Room.inside(Silhouette.from_paths([wedge]))
  (board, spots) = (Board(room), spots_in(room))
  (posture, piece, size) = (each(Posture.all), piece_of(each(1, 6)), each(10.0, 23.0, 37.0, 90.0))
  var footprints = Map<Turn, List<Run>>()
  for turn in -12..=12 { footprints[turn] = piece.ink.footprint(size, turn) }
  fitting =
    spots.filter(spot => board.has_room(footprints[turn_at(spot, posture)], spot.column, spot.row))
  for home in [spots[0], spots[spots.size / 2], spots[spots.size - 1]] {
    found = nearest_fit(board, spots, home, piece, size, posture)
    expect found.map(placed => distance(home, placed.column, placed.row))
      == fitting.map(spot => distance(home, spot.column, spot.row)).min()
  }
}
