// The countryside that a chase crosses.
import ./grid { Area, Tile, columns, rows }

// `field` holds a position in the country's list of fields.
pub type Ground = hedge | river | field(Size)

// What is in a field. Only a clear one is fit to land in.
pub table Cover | is_clear: Bool {
  grass         | true
  crops         | false
  sheep         | false
  wood          | false
  marsh         | false
}

pub data Field { area: Area, cover: Cover }

pub data Country { tiles: List<Ground>, fields: List<Field> } where tiles.size == columns * rows

// A country that is all hedge, for its maker to clear.
pub fn Country.new() -> Country {
  Country { tiles: List.filled(columns * rows, Ground.hedge), fields: [] }
}

// Everything beyond the map's edge counts as hedge.
pub fn Country.ground(self, tile: Tile) -> Ground {
  if tile.is_on_map() { @tiles[tile.index()] } else { :hedge }
}

pub fn Country.lay(edit self, tile: Tile, ground: Ground) {
  require tile.is_on_map()

  @tiles[tile.index()] = ground
}

pub fn Country.add_field(edit self, field: Field) {
  for tile in field.area.tiles() { @lay(tile, :field(@fields.size)) }
  @fields.push(field)
}
