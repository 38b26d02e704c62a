// What one bell does to the gates.
import ./grid { Spot }
import ./maze { Color, Gate }

// How many times the gates of each color have moved. Linked gates share one count, so they can
// only move together or stay still together.
pub data Moves { gold: Size = 0, jade: Size = 0, azure: Size = 0, violet: Size = 0 }

pub fn Moves.of(self, color: Color) -> Size {
  match color {
    :gold => @gold
    :jade => @jade
    :azure => @azure
    :violet => @violet
  }
}

// The next move of this color would put one of its gates in a doorway that the cord goes through.
pub spec fn would_close_on(cord: [Spot], gates: [Gate], color: Color, moves: Size) -> Bool {
  any gate in gates { gate.color == color and cord.has(gate.doorway(moves + 1)) }
}

pub fn is_jammed(cord: [Spot], gates: [Gate], color: Color, moves: Size) -> Bool {
  claim result == would_close_on(cord, gates, color, moves)

  gates.any(gate => gate.color == color and cord.has(gate.doorway(moves + 1)))
}

pub fn ring(cord: [Spot], gates: [Gate], before: Moves) -> Moves {
  claim every color: Color {
    moves = before.of(color)
    result.of(color) == if would_close_on(cord, gates, color, moves) { moves } else { moves + 1 }
  }

  Moves {
    gold: moves_after(cord, gates, :gold, before.gold),
    jade: moves_after(cord, gates, :jade, before.jade),
    azure: moves_after(cord, gates, :azure, before.azure),
    violet: moves_after(cord, gates, :violet, before.violet),
  }
}

fn moves_after(cord: [Spot], gates: [Gate], color: Color, moves: Size) -> Size {
  if is_jammed(cord, gates, color, moves) { moves } else { moves + 1 }
}
