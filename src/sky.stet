// The parts of a sky that never move, read from a map with one character for each cell.
import ./space { Column, Height, Spot }

// From this height up, resting brings back no wingbeats.
pub const thin_air = 10

// Everything flies in front of the scenery. Only a perch stops a fall.
pub table Tile | is_perch: Bool {
  air          | false
  ledge        | true
  branch       | true
  leaves       | false
  trunk        | false
  wall         | false
  rock         | false
  cloud        | false
  grain        | true
  loft         | true
}

table tile_for(mark: u8) -> Tile? {
  '.' or 'w' or 'T' or 'E' or 'H' => :air
  '=' or 'e' or 'h'               => :ledge
  'Y' or 'c'                      => :branch
  '&'                             => :leaves
  '|'                             => :trunk
  '#'                             => :wall
  '^'                             => :rock
  '~'                             => :cloud
  'g'                             => :grain
  'p'                             => :loft
  else                            => none
}

pub type Sky {
  tiles: [[Tile; space.columns]; space.rows],
  pub readonly grain: List<Spot>,
  // The top of each column of rising air.
  pub readonly thermals: List<Spot>,
  // No bird flies higher than this, which is the top of the tallest thermal.
  pub readonly summit: Height,
}

// Lists the cells of a map, whose last line is the ground.
pub fn marks(map: Str) -> List<(Spot, u8)> {
  claim every i in 0..result.size {
    every j in 0..i { result[i].0 != result[j].0 }
  }

  var found = List<(Spot, u8)>()
  for from_ground, line in map.lines().reversed() {
    for from_left, mark in line.bytes {
      invariant every cell in found {
        cell.0.y < from_ground or (cell.0.y == from_ground and cell.0.x < from_left)
      }

      x = Column.of(from_left) else panic("a map is too wide")
      y = Height.of(from_ground) else panic("a map is too tall")
      found.push((Spot { x, y }, mark))
    }
  }

  found
}

pub fn spots_marked(map: Str, wanted: u8) -> List<Spot> {
  marks(map).filter(((_, mark)) => mark == wanted).map(((spot, _)) => spot)
}

pub fn Sky.new(map: Str) -> Sky {
  var tiles = [[Tile.air; space.columns]; space.rows]
  for (spot, mark) in marks(map) {
    tiles[spot.y][spot.x] = tile_for(mark) else panic("a map has an unknown mark")
  }

  thermals = spots_marked(map, 'T')
  summit = thermals.map(top => top.y).max() else Height(space.rows - 1)
  Sky { tiles, grain: spots_marked(map, 'g'), thermals, summit }
}

pub fn Sky.tile(self, spot: Spot) -> Tile { @tiles[spot.y][spot.x] }

pub fn Sky.is_perch(self, spot: Spot) -> Bool {
  claim result == (spot.y == 0 or @tile(spot) is :ledge | :branch | :grain | :loft)

  spot.y == 0 or @tile(spot).is_perch
}

test "the ground and a ledge are perches, and a wall isn't" {
  sky = Sky(".=\n.#\nw#")
  expect sky.is_perch(Spot { x: 9, y: 0 }) and sky.is_perch(Spot { x: 1, y: 2 })
  expect not sky.is_perch(Spot { x: 1, y: 1 })
}

test "of a map's marks, only ledges, branches, grain and the homes on them are perches" {
  mark = each(".wTEH=ehYc&|#^~gp".char_list())
  expect Sky("{mark}\n.").is_perch(Spot { x: 0, y: 1 }) == "=Ygpche".char_list().has(mark)
}
