// Makes up a stretch of countryside.
import random { Rng }
import ./country { Country, Cover, Field }
import ./grid { Area, Tile, columns, rows, whole_map }

// A field's sides, in tiles. The longest has to leave room for two of the shortest and a hedge.
const shortest_side = 2
const longest_side = 4

// Grass is listed more than once to make it the commonest.
const dry_covers: List<Cover> = [:grass, :grass, :grass, :grass, :grass, :crops, :sheep, :wood]

pub fn make(edit rng: Rng) -> Country {
  var country = Country.new()
  enclose(edit country, whole_map, edit rng)
  run_river(edit country, edit rng)
  country
}

// Splits an area across its longer side until the pieces are small enough to be fields. The strips
// that are left between them are the hedges.
fn enclose(edit country: Country, area: Area, edit rng: Rng) {
  side = max(area.width, area.height)
  if side <= longest_side {
    return country.add_field(Field { area, cover: dry_covers[rng.below(dry_covers.size)] })
  }

  near = rng.between(shortest_side, side - shortest_side - 1)
  far = side - near - 1
  if area.width >= area.height {
    enclose(edit country, Area { ..area, width: near }, edit rng)
    enclose(edit country, Area { ..area, left: area.left + near + 1, width: far }, edit rng)
  } else {
    enclose(edit country, Area { ..area, height: near }, edit rng)
    enclose(edit country, Area { ..area, top: area.top + near + 1, height: far }, edit rng)
  }
}

// The river winds from north to south, across the way that the balloon flies.
fn run_river(edit country: Country, edit rng: Rng) {
  for tile in river_course(edit rng) {
    if country.ground(tile) is :field(index) { country.fields[index].cover = :marsh }
    country.lay(tile, :river)
  }
}

fn river_course(edit rng: Rng) -> List<Tile> {
  var course = List<Tile>(), x = columns / 2 + rng.between(-4, 4)
  var lean = if rng.chance(0.5) { 1 } else { -1 }
  for y in 0..rows {
    course.push(Tile { x, y })
    if (x + lean - columns / 2).abs() > 6 or rng.chance(0.12) { lean = -lean }
    if rng.chance(0.55) {
      x += lean
      course.push(Tile { x, y })
    }
  }

  course
}
