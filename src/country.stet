// The countryside that a chase crosses.
part proofs/country

import graph
import ./grid { Area, Direction, Tile, are_side_by_side, columns, rows }

// `field` holds a position in the country's list of fields.
pub type Ground = hedge | river | lane | ford | field(Size)

// What is in a field. Only a clear one is fit to land in.
pub table Cover | is_clear: Bool {
  grass         | true
  crops         | false
  sheep         | false
  wood          | false
  marsh         | false
}

// A gate stands on a tile of its field, and opens onto the lane beside that tile.
pub data Gate { inside: Tile, lane: Tile }

pub fn Gate.facing(self) -> Direction { @inside.direction_to(@lane) }

pub data Field { area: Area, cover: Cover, gate: Gate? = none }

// The gate of a field that she has picked, or that a forecast names.
pub fn Field.landing_gate(self) -> Gate { @gate else panic("she only lands where there's a gate") }

pub data Country { tiles: List<Ground>, fields: List<Field> } where tiles.size == columns * rows

// A country that is all hedge, for its maker to clear.
pub fn Country.new() -> Country {
  Country { tiles: List.filled(columns * rows, Ground.hedge), fields: [] }
}

// Everything beyond the map's edge counts as hedge.
pub fn Country.ground(self, tile: Tile) -> Ground {
  if tile.is_on_map() { @tiles[tile.index()] } else { :hedge }
}

pub fn Country.lay(edit self, tile: Tile, ground: Ground) {
  require tile.is_on_map()

  @tiles[tile.index()] = ground
}

pub fn Country.add_field(edit self, field: Field) {
  for tile in field.area.tiles() { @lay(tile, :field(@fields.size)) }
  @fields.push(field)
}

pub fn Country.is_road(self, tile: Tile) -> Bool { @ground(tile) is :lane | :ford }

// The directions in which a road leads on from this tile.
pub fn Country.exits(self, tile: Tile) -> List<Direction> {
  Direction.all.filter(direction => @is_road(tile.toward(direction)))
}

// Every tile that can be driven to from this one.
pub fn Country.roads_from(self, start: Tile) -> Set<Tile> {
  claim if @is_road(start) {
    every tile in result { @joins(start, tile) }
  }

  found = graph.reachable([start], tile => tile.neighbors().filter(next => @is_road(next)))
  prove if @is_road(start) {
    every tile in found.keys() { @joins(start, tile) }
  } by {
    a_search_finds_joined_tiles(self, start, found.keys(), found.size)
  }

  found
}

pub spec fn is_road_step(country: Country, from: Tile, to: Tile) -> Bool {
  are_side_by_side(from, to) and country.ground(to) is :lane | :ford
}

pub spec data Route { tiles: List<Tile> }

// It keeps to lanes and fords from end to end, and goes a tile at a time.
pub spec fn Country.is_route(self, route: Route, from: Tile, to: Tile) -> Bool {
  route.tiles.first() == some(from)
    and route.tiles.last() == some(to)
    and (every tile in route.tiles { @ground(tile) is :lane | :ford })
    and every at in 1..route.tiles.size { are_side_by_side(route.tiles[at - 1], route.tiles[at]) }
}

pub spec fn Country.joins(self, from: Tile, to: Tile) -> Bool {
  any route: Route { @is_route(route, from, to) }
}

// The gate is on this field's own ground, and opens onto a lane.
pub spec fn Country.is_gate_of(self, gate: Gate, area: Area) -> Bool {
  area.has(gate.inside) and are_side_by_side(gate.inside, gate.lane) and @ground(gate.lane) is :lane
}

// A van that's on this tile is on a road, and can be driven to every gate.
pub spec fn Country.has_gates_in_reach_of(self, start: Tile) -> Bool {
  @ground(start) is :lane | :ford and every field in @fields {
    if field.gate is some(gate) { @is_gate_of(gate, field.area) and @joins(start, gate.lane) }
  }
}
