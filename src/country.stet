// The countryside that a chase crosses.
import graph
import ./grid { Area, Direction, Tile, columns, rows }

// `field` holds a position in the country's list of fields.
pub type Ground = hedge | river | lane | ford | field(Size)

// What is in a field. Only a clear one is fit to land in.
pub table Cover | is_clear: Bool {
  grass         | true
  crops         | false
  sheep         | false
  wood          | false
  marsh         | false
}

// A gate stands on a tile of its field, and opens onto the lane beside that tile.
pub data Gate { inside: Tile, lane: Tile }

pub data Field { area: Area, cover: Cover, gate: Gate? = none }

pub data Country { tiles: List<Ground>, fields: List<Field> } where tiles.size == columns * rows

// A country that is all hedge, for its maker to clear.
pub fn Country.new() -> Country {
  Country { tiles: List.filled(columns * rows, Ground.hedge), fields: [] }
}

// Everything beyond the map's edge counts as hedge.
pub fn Country.ground(self, tile: Tile) -> Ground {
  if tile.is_on_map() { @tiles[tile.index()] } else { :hedge }
}

pub fn Country.lay(edit self, tile: Tile, ground: Ground) {
  require tile.is_on_map()

  @tiles[tile.index()] = ground
}

pub fn Country.add_field(edit self, field: Field) {
  for tile in field.area.tiles() { @lay(tile, :field(@fields.size)) }
  @fields.push(field)
}

pub fn Country.is_road(self, tile: Tile) -> Bool { @ground(tile) is :lane | :ford }

// The directions in which a road leads on from this tile.
pub fn Country.exits(self, tile: Tile) -> List<Direction> {
  Direction.all.filter(direction => @is_road(tile.toward(direction)))
}

// Every tile that can be driven to from this one.
pub fn Country.roads_from(self, start: Tile) -> Set<Tile> {
  graph.reachable([start], tile => tile.neighbors().filter(next => @is_road(next)))
}
