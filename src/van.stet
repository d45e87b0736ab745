// The van. It follows its lane round bends by itself, and the player chooses the turns.
import ./country { Country, is_road_step }
import ./game_time { Ticks }
import ./grid { Direction, Tile }

const lane_ticks = 6
const ford_ticks = 24

// How long the van has to spend on a tile before it can leave.
pub fn crossing_time(country: Country, tile: Tile) -> Ticks {
  claim result * game_time.seconds_per_tick == if country.ground(tile) is :ford { 120 } else { 30 }

  if country.ground(tile) is :ford { ford_ticks } else { lane_ticks }
}

pub type Van {
  pub readonly at: Tile,
  // The way that it faces, which is the way that it last moved unless it has turned to leave.
  pub readonly heading: Direction,
  // The way that the player last steered, until the van gets a chance to go that way.
  pub readonly next_turn: Direction? = none,
  pub readonly is_moving: Bool = false,
  // How much longer it takes to cross this tile. This runs down while it's parked too, so that a
  // parked van pulls away at once.
  pub readonly delay: Ticks = 0,
}

pub fn Van.new(at: Tile, heading: Direction) -> Van { Van { at, heading } }

// The way that it's shown pointing, unless it's parked. That's the way that it will turn, so that
// the player can see that their key was taken.
pub fn Van.pointing(self) -> Direction? {
  if @is_moving { @next_turn else @heading } else { none }
}

// A parked van sets off only if there's a road that way.
pub fn Van.steer(edit self, country: Country, direction: Direction) {
  claim @at == old @at and @delay == old @delay
  claim if old @is_moving or is_road_step(country, @at, @at.toward(direction)) {
    @is_moving and @next_turn == some(direction)
  } else {
    self == old self
  }

  // Only a key for another road beside it changes the way that it leaves this tile.
  claim if is_road_step(country, @at, @at.toward(direction)) {
    @course(country) == some(direction)
  } else {
    @course(country) == (old self).course(country)
  }

  exits = country.exits(@at)
  if @is_moving or exits.has(direction) {
    // A turn that can be taken here is made now, so that this key doesn't replace it.
    if @next_turn is some(turn) and exits.has(turn) { @heading = turn }
    @next_turn = direction
    @is_moving = true
  }
}

pub fn Van.stop(edit self) {
  claim @at == old @at and @delay == old @delay and not @is_moving

  @next_turn = none
  @is_moving = false
}

pub fn Van.tick(edit self, country: Country) {
  // It keeps to the road, and never jumps.
  claim @at == old @at or is_road_step(country, old @at, @at)

  // Nothing gets it across a tile any sooner.
  claim if old @delay > 1 { @at == old @at and @delay == old @delay - 1 }
  claim if @at != old @at { @delay == crossing_time(country, @at) }

  // It follows its course as soon as it can, and stays where it's parked.
  claim if (old self).course(country) is some(way) {
    if old @delay > 1 { @course(country) == some(way) } else { @at == (old @at).toward(way) }
  }

  claim if not old @is_moving { @at == old @at and not @is_moving }

  if @delay > 0 { @delay -= 1 }
  if @delay > 0 or not @is_moving { return }
  direction = @way_on(country) else return @stop()

  // A turn is also forgotten once the lane bends away from it, or it would become a U-turn.
  if @next_turn == some(direction) or @next_turn == some(direction.opposite()) { @next_turn = none }
  @at = @at.toward(direction)
  @heading = direction
  @delay = crossing_time(country, @at)
}

// The way that a moving van is to leave its tile: as it was steered if there's a road that way, or
// else straight on. It's none at a bend, a dead end or a junction where the player hasn't chosen.
pub spec fn Van.course(self, country: Country) -> Direction? {
  if not @is_moving { return none }
  if @next_turn is some(turn) and is_road_step(country, @at, @at.toward(turn)) { return turn }
  if is_road_step(country, @at, @at.toward(@heading)) { @heading } else { none }
}

// The turn that was asked for, or else straight on, or else round the bend. Returns none at a dead
// end, or at a T-junction where the player hasn't chosen.
fn Van.way_on(self, country: Country) -> Direction? {
  exits = country.exits(@at)
  if @next_turn is some(turn) and exits.has(turn) { return turn }
  if exits.has(@heading) { return @heading }
  [bend] = exits.filter(exit => exit != @heading.opposite()) else return none
  bend
}
