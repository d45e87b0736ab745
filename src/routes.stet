// Finds the quickest way to drive somewhere.
import graph { Network }
import ./country { Country }
import ./grid { Tile, whole_map }
import ./van

// The route includes both ends. Returns none if no road joins them.
pub fn quickest(country: Country, from: Tile, to: Tile) -> List<Tile>? {
  tiles = whole_map.tiles()
  var edges = List<(Int, Int)>(), costs = List<u32>()
  for tile in tiles.filter(each => country.is_road(each)) {
    for exit in country.exits(tile) {
      edges.push((tile.index(), tile.toward(exit).index()))
      costs.push(u32(van.crossing_time(country, tile)))
    }
  }

  network = Network.from_edges(tiles.size, edges) else panic("every road is on the map")
  path = try network.shortest_path(from.index(), to.index(), costs)
  path.nodes.map(node => tiles[node])
}
