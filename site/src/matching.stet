// Whether one set of rooms can be laid on another, and how near it can come if it can't.
import ./grid { Cell, Move }

pub fn mirror_image(rooms: [Cell]) -> List<Cell> {
  claim result.size == rooms.size and every i, room in rooms { result[i] == room.mirrored() }

  rooms.map(room => room.mirrored())
}

// Whether the move puts every room of `moved` onto a room of `fixed`.
pub fn lays_on(move: Move, moved: [Cell], fixed: [Cell]) -> Bool {
  claim result == every room in moved {
    any other in fixed { move.apply(room) == other }
  }

  moved.all(room => fixed.has(move.apply(room)))
}

// A shape is handed, as a glove is, if no turn and no slide can lay its mirror image on it.
pub fn is_handed(rooms: [Cell]) -> Bool {
  claim if result {
    every move: Move { not lays_on(move, mirror_image(rooms), rooms) }
  }

  // The twin's first room has to land on some room, so only those slides need to be tried.
  twin = mirror_image(rooms)
  first = twin.first() else return false
  not rooms.any(target => {
    grid.turns.any(turn => lays_on(Move.carrying(turn, first, target), twin, rooms))
  })
}

// The moves that lay the most of `moved` onto `fixed`.
pub fn closest_fits(moved: [Cell], fixed: [Cell]) -> List<Move> {
  // A move gets one vote from each room that it carries onto a room.
  var votes = Map<Move, Int>()
  for turn in grid.turns {
    for from in moved {
      for to in fixed { votes.get_or_insert(Move.carrying(turn, from, to), 0) += 1 }
    }
  }

  most = votes.values().max()
  votes.keys().filter(move => votes.get(move) == most)
}
