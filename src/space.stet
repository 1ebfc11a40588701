// The grid that everything flies on. Height 0 is the ground.

pub const columns = 19
pub const rows = 28

pub type Column = Int where 0 <= it < columns
pub type Height = Int where 0 <= it < rows
pub data Spot { x: Column, y: Height }

pub type Offset = Int where -1 <= it <= 1

pub table Direction | dx: Offset | dy: Offset {
  up                | 0          | 1
  up_left           | -1         | 1
  up_right          | 1          | 1
  left              | -1         | 0
  right             | 1          | 0
  down_left         | -1         | -1
  down_right        | 1          | -1
  down              | 0          | -1
}

// What a direction's name says. Claims use these, so that they don't rely on the table.
pub spec fn rightward(direction: Direction) -> Int {
  match direction {
    :left | :up_left | :down_left => -1
    :up | :down => 0
    :right | :up_right | :down_right => 1
  }
}

pub spec fn upward(direction: Direction) -> Int {
  match direction {
    :down | :down_left | :down_right => -1
    :left | :right => 0
    :up | :up_left | :up_right => 1
  }
}

// Returns the next cell in that direction, or none at the edge of the sky.
pub fn Spot.step(self, direction: Direction) -> Spot? {
  spec x = @x + rightward(direction)
  spec y = @y + upward(direction)
  claim (result is not none) == (0 <= x < columns and 0 <= y < rows)
  claim if result is some(next) { next.x == x and next.y == y }

  Spot { x: try Column.of(@x + direction.dx), y: try Height.of(@y + direction.dy) }
}

// The number of steps between two cells. A diagonal step counts as one.
pub fn Spot.distance(self, other: Spot) -> Int {
  claim -result <= @x - other.x <= result and -result <= @y - other.y <= result
  claim (@x - other.x).abs() == result or (@y - other.y).abs() == result

  max((@x - other.x).abs(), (@y - other.y).abs())
}

expect Spot { x: 3, y: 0 }.step(:up_left) == Spot { x: 2, y: 1 }
expect Spot { x: 3, y: 0 }.step(:down) is none
expect Spot { x: 3, y: 0 }.distance(Spot { x: 1, y: 5 }) == 5
