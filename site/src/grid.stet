// Places on a maze's plan, and the four ways to go from one.

// A place on the plan, counted from its top left corner. A room has two odd coordinates, a post
// has two even ones, and a doorway, which lies between two rooms, has one of each.
pub data Spot { x: Int, y: Int }

pub fn Spot.is_post(self) -> Bool { @x % 2 == 0 and @y % 2 == 0 }

pub fn Spot.is_doorway(self) -> Bool { (@x % 2 == 0) != (@y % 2 == 0) }

// These are in clockwise order.
pub table Heading | dx: Int | dy: Int {
  north           | 0       | -1
  east            | 1       | 0
  south           | 0       | 1
  west            | -1      | 0
}

pub spec fn Heading.is_opposite(self, other: Heading) -> Bool {
  (self, other) is (:north, :south) | (:south, :north) | (:east, :west) | (:west, :east)
}

// From a room or a post, this is the doorway on that side.
pub fn Spot.beside(self, heading: Heading) -> Spot {
  Spot { x: @x + heading.dx, y: @y + heading.dy }
}

// From a room, this is the next room.
pub fn Spot.beyond(self, heading: Heading) -> Spot {
  Spot { x: @x + 2 * heading.dx, y: @y + 2 * heading.dy }
}

// North is up the plan and east is to the right, and a doorway lies midway between its two rooms.
pub proof fn a_doorway_joins_two_rooms(room: Spot, heading: Heading) {
  spec doorway = room.beside(heading)
  claim match heading {
    :north => doorway.x == room.x and doorway.y == room.y - 1
    :east => doorway.x == room.x + 1 and doorway.y == room.y
    :south => doorway.x == room.x and doorway.y == room.y + 1
    :west => doorway.x == room.x - 1 and doorway.y == room.y
  }

  claim room.beyond(heading) == doorway.beside(heading)
}

// How far the target lies in this heading. It's negative if the target is behind.
pub fn Spot.offset_to(self, target: Spot, heading: Heading) -> Int {
  (target.x - @x) * heading.dx + (target.y - @y) * heading.dy
}

// The distance along the plan's rows and columns, on which neighboring rooms are 2 apart.
pub fn Spot.distance(self, other: Spot) -> Int { (other.x - @x).abs() + (other.y - @y).abs() }

// A negative number of quarter turns goes counterclockwise.
pub fn Heading.turned(self, quarters: Int) -> Heading {
  match (Int(self) + quarters.floor_mod(4)) % 4 {
    0 => :north
    1 => :east
    2 => :south
    else => :west
  }
}

// The same place, once a plan of `size` rooms a side has been flipped from left to right.
pub fn Spot.mirrored(self, size: Int) -> Spot { Spot { x: 2 * size - @x, y: @y } }

pub fn Heading.mirrored(self) -> Heading {
  match self {
    :east => :west
    :west => :east
    :north | :south => self
  }
}

expect Heading.west.turned(1) == :north
expect Heading.north.turned(-1) == :west
expect Heading.east.turned(6) == :west
