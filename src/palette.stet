// The game's colors. Everything has its own characters too, so that it can be played without them.
// A mark's color has to differ from its background even when both are rounded to 16 colors.
import extra/tui { Color }

pub const hedge = Color.numbered(22)
pub const twigs = Color.numbered(64)
pub const grass = Color.numbered(71)
pub const crops = Color.numbered(143)
pub const stalks = Color.numbered(95)
pub const pasture = Color.numbered(65)
pub const wood = Color.numbered(28)
pub const leaves = Color.numbered(233)
pub const marsh = Color.numbered(66)
pub const reeds = Color.numbered(22)
pub const water = Color.numbered(25)
pub const ripples = Color.numbered(117)
pub const white = Color.numbered(231)
pub const lane = Color.numbered(230)
pub const black = Color.numbered(16)
pub const van = Color.numbered(226)
pub const route = Color.numbered(51)
pub const balloon = Color.numbered(160)
pub const chosen_field = Color.numbered(217)
pub const crosses = Color.numbered(124)
pub const warning = Color.numbered(203)
pub const forecast = Color.numbered(129)
pub const flight = Color.numbered(196)
pub const faded = Color.numbered(240)
pub const faded_ground = Color.numbered(235)
pub const forecast_ground = Color.numbered(183)
