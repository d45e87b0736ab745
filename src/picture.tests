// Reads back what was drawn, as a player would see it.
import colors { ColorSupport }
import extra/term_ui as ui
import extra/tui { Frame, Run, Style }
import ./grid { Area, Tile }

// The map's width in characters. A tile has two.
pub const map_width = 2 * grid.columns

pub data Cell { mark: Char = ' ', style: Style = Style {} }

pub data Picture { rows: List<List<Cell>> }

// A character's column and row.
pub type Place = (Int, Int)

pub fn Picture.of(frame: Frame) -> Picture {
  var rows = frame.runs().map(row => {
    row.flat_map(run => run.text.char_list().map(mark => Cell { mark, style: run.style }))
  })

  rows.grow_to(frame.rows, [])
  for edit row in rows { row.grow_to(frame.columns, Cell {}) }
  Picture { rows }
}

pub fn Picture.of_map(draw: fn(edit Frame)) -> Picture {
  var frame = Frame.new((map_width, grid.rows))
  draw(edit frame)
  Picture.of(frame)
}

// It has the room that there is beside the map.
pub fn Picture.of_panel(view: fn(edit ui.ViewProvider)) -> Picture {
  var session = ui.Session.new((21, grid.rows))
  Picture.of(session.render(view))
}

pub fn Picture.crop(self, left: Int, top: Int, width: Int, height: Int) -> Picture {
  Picture { rows: @rows[top..top + height].map(row => copy row[left..left + width]) }
}

// What a terminal with these colors ends up showing.
pub fn Picture.on_terminal(self, support: ColorSupport) -> Picture {
  (width, height) = (@rows[0].size, @rows.size)
  var terminal = tui.Pane.new(width + 1, height + 1, 0)
  for row in @rows {
    runs = row.map(cell => Run { text: "{cell.mark}", style: cell.style })
    _ = terminal.push(tui.format_runs(runs, support) + "\r\n")
  }

  Picture.of(terminal.frame(0)).crop(0, 0, width, height)
}

// The characters alone, without the spaces that end each line.
pub fn Picture.lines(self) -> List<Text> { @rows.map(row => "{text_of(row).trim_end()}") }

pub fn Picture.text(self) -> Text { @lines().join("\n").trim_end() }

pub fn text_of(cells: [Cell]) -> Text {
  var text = ""
  for cell in cells { text.push_char(cell.mark) }
  text
}

pub fn Picture.cells_at(self, tile: Tile) -> [Cell] { @rows[tile.y][2 * tile.x..2 * tile.x + 2] }

pub fn Picture.at(self, tile: Tile) -> Text { text_of(@cells_at(tile)) }

// The area's rows, run together.
pub fn Picture.over(self, area: Area) -> Text { area.tiles().map(tile => @at(tile)).join("") }

pub fn Picture.places_where(self, is_wanted: fn(Cell) -> Bool) -> List<Place> {
  var places = List<Place>()
  for y, row in @rows {
    for column, cell in row {
      if is_wanted(cell) { places.push((column, y)) }
    }
  }

  places
}

pub fn Picture.places_with(self, marks: Str) -> List<Place> {
  wanted = marks.char_list()
  @places_where(cell => wanted.has(cell.mark))
}

pub fn Picture.tiles_with(self, marks: Str) -> Set<Tile> { tiles_of(@places_with(marks)) }

// The tiles that are in reverse video.
pub fn Picture.lit_tiles(self) -> Set<Tile> { tiles_of(@places_where(cell => cell.style.reverse)) }

pub fn tiles_of(places: [Place]) -> Set<Tile> {
  Set.of(places.map(((column, y)) => Tile { x: column / 2, y }))
}
