// Whether one set of rooms can be laid on another, and how near it can come if it can't.
import ./grid { Cell, Move }

// Whether the move puts the mirror image of every room onto a room.
pub fn undoes_mirror(move: Move, rooms: [Cell]) -> Bool {
  rooms.all(room => rooms.has(move.apply(room.mirrored())))
}

// A shape is handed, as a glove is, if no turn and no slide can lay its mirror image on it.
pub fn is_handed(rooms: [Cell]) -> Bool {
  claim if result {
    every move: Move { not undoes_mirror(move, rooms) }
  }

  // The first room has to land on some room, so only those slides need to be tried.
  first = rooms.first() else return false
  not rooms.any(target => {
    grid.turns.any(turn => undoes_mirror(Move.carrying(turn, first.mirrored(), target), rooms))
  })
}
