// Draws the map.
import extra/tui { Frame, Style }
import ./country { Country, Cover }
import ./grid { Tile, whole_map }
import ./palette

// Two characters make a tile about square.
pub const tile_width = 2
pub const width = grid.columns * tile_width

// How one tile is drawn.
data Look { text: Text, style: Style }

fn look(text: Str, color: tui.Color, background: tui.Color) -> Look {
  Look { text, style: Style { color, background } }
}

table cover_look(cover: Cover) -> Look {
  :grass => look("  ", palette.hedge, palette.grass)
  :crops => look("≡≡", palette.stalks, palette.crops)
  :sheep => look("m ", palette.white, palette.pasture)
  :wood  => look("♣♠", palette.leaves, palette.wood)
  :marsh => look("\" ", palette.reeds, palette.marsh)
}

fn ground_look(country: Country, tile: Tile) -> Look {
  match country.ground(tile) {
    :hedge => look("::", palette.wood, palette.hedge)
    :river => look("~~", palette.ripples, palette.water)
    :field(index) => cover_look(country.fields[index].cover)
  }
}

fn paint(edit frame: Frame, tile: Tile, tile_look: Look) {
  frame.put(tile.x * tile_width, tile.y, tile_look.text, tile_look.style)
}

pub fn draw_country(edit frame: Frame, country: Country) {
  for tile in whole_map.tiles() { paint(edit frame, tile, ground_look(country, tile)) }
}
