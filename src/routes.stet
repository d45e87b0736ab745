// Finds the quickest way from one tile to another, with the graph library's search.
//
// It's for judging a whole drive from the van's start: in dealing a map, which may take many
// searches, and for the result's best route. It's several times as fast as `Trip.quickest`, but
// nothing is proved of it, and it may break a tie differently from each tile, so don't show it to a
// player who's driving. The two searches are kept apart so that the tests can compare them.
import graph { Network }
import ./country { Country }
import ./grid { Tile, whole_map }
import ./van

// The route includes both ends. Returns none if no road joins them.
pub fn quickest(country: Country, from: Tile, to: Tile) -> List<Tile>? {
  tiles = whole_map.tiles()
  var edges = List<(Int, Int)>(), costs = List<u32>()
  for tile in tiles.filter(each => country.is_road(each)) {
    for exit in country.exits(tile) {
      edges.push((tile.index(), tile.toward(exit).index()))
      costs.push(u32(van.crossing_time(country, tile)))
    }
  }

  network = Network.from_edges(tiles.size, edges) else panic("every road is on the map")
  path = try network.shortest_path(from.index(), to.index(), costs)
  path.nodes.map(node => tiles[node])
}
