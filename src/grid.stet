// The squares that the map is made of. North is up, so y grows to the south.

// A tile is two characters wide, so this fits an 80 by 24 terminal with the instruments beside it.
pub const columns = 29
pub const rows = 21

pub table Direction | dx: Int | dy: Int {
  north             | 0       | -1
  east              | 1       | 0
  south             | 0       | 1
  west              | -1      | 0
}

pub table Direction.opposite(self) -> Direction {
  :north => :south
  :east  => :west
  :south => :north
  :west  => :east
}

// A tile may be off the map, as the neighbor of one at the edge is.
pub data Tile { x: Int, y: Int }

pub fn Tile.is_on_map(self) -> Bool { 0 <= @x < columns and 0 <= @y < rows }

pub fn Tile.nearest_on_map(self) -> Tile {
  Tile { x: @x.clamp(0, columns - 1), y: @y.clamp(0, rows - 1) }
}

pub fn Tile.toward(self, direction: Direction) -> Tile {
  Tile { x: @x + direction.dx, y: @y + direction.dy }
}

pub fn Tile.direction_to(self, neighbor: Tile) -> Direction {
  Direction.all.first_where(each => @toward(each) == neighbor) else panic("they're side by side")
}

pub spec fn are_side_by_side(a: Tile, b: Tile) -> Bool {
  (a.x - b.x).abs() + (a.y - b.y).abs() == 1
}

pub fn Tile.neighbors(self) -> List<Tile> {
  claim every neighbor in result { are_side_by_side(self, neighbor) }

  Direction.all.map(direction => @toward(direction))
}

// Where this tile is in a list that has an item for each, row by row.
pub fn Tile.index(self) -> Size {
  require @is_on_map()

  @y * columns + @x
}

// A rectangle of tiles.
pub data Area { left: Int, top: Int, width: Int, height: Int }

pub const whole_map = Area { left: 0, top: 0, width: columns, height: rows }

pub spec fn Area.has(self, tile: Tile) -> Bool {
  @left <= tile.x < @left + @width and @top <= tile.y < @top + @height
}

// The tiles, row by row.
pub fn Area.tiles(self) -> List<Tile> {
  claim every tile in result { @has(tile) }

  var tiles = List<Tile>()
  for y in @top..@top + @height {
    for x in @left..@left + @width { tiles.push(Tile { x, y }) }
  }

  tiles
}

// A place, measured from the map's top left corner in much finer units than tiles.
pub data Point { x: Int, y: Int }

pub const units_per_tile = 1000
pub const units_per_km = 4 * units_per_tile

pub fn Point.tile(self) -> Tile {
  Tile { x: @x.floor_div(units_per_tile), y: @y.floor_div(units_per_tile) }
}

pub fn Point.distance_to(self, other: Point) -> Size {
  spec squared = (other.x - @x) * (other.x - @x) + (other.y - @y) * (other.y - @y)
  claim result * result <= squared < (result + 1) * (result + 1)

  (dx, dy) = (other.x - @x, other.y - @y)
  (dx * dx + dy * dy).isqrt()
}

// In degrees clockwise from north.
pub fn Point.bearing_to(self, other: Point) -> F64 {
  F64(other.x - @x).atan2(F64(@y - other.y)).to_degrees()
}

pub fn Area.middle(self) -> Point {
  Point {
    x: @left * units_per_tile + @width * units_per_tile / 2,
    y: @top * units_per_tile + @height * units_per_tile / 2,
  }
}

pub fn Tile.middle(self) -> Point { Area { left: @x, top: @y, width: 1, height: 1 }.middle() }

expect Area { left: 2, top: 1, width: 3, height: 2 }.middle() == Point { x: 3500, y: 2000 }
expect Point { x: -1, y: 1999 }.tile() == Tile { x: -1, y: 1 }

test "the map's tiles are listed in the order of their indexes" {
  for index, tile in whole_map.tiles() { expect tile.index() == index }
  expect not Tile { x: 0, y: 0 }.toward(:north).is_on_map()
}
