// The game's colors. They only add emphasis, so it can be played without them. A terminal may round
// each to one of 16, so ink needs to be much lighter or darker than its background.
import extra/tui { Color, Style }
import ./notes { Sign }

pub const night = Color.rgb(22, 19, 18)
pub const chalk = Color.rgb(240, 234, 218)
pub const pencil = Color.rgb(150, 142, 130)
pub const gold = Color.rgb(255, 214, 80)
pub const ember = Color.rgb(255, 126, 56)
pub const sky = Color.rgb(130, 226, 255)
pub const water = Color.rgb(24, 72, 112)
pub const ripple = Color.rgb(100, 170, 210)
pub const wet_mud = Color.rgb(92, 44, 20)

// Higher ground is paler.
pub fn rock(height: Int) -> Color { blend((70, 104, 68), (156, 152, 160), height) }
pub fn dry_mud(height: Int) -> Color { blend((138, 94, 52), (196, 150, 94), height) }

fn blend(low: (u8, u8, u8), high: (u8, u8, u8), height: Int) -> Color {
  eighths = height.clamp(1, 9) - 1
  :rgb(mix(low.0, high.0, eighths), mix(low.1, high.1, eighths), mix(low.2, high.2, eighths))
}

fn mix(low: Int, high: Int, eighths: Int) -> u8 { u8(low + (high - low) * eighths / 8) }

pub fn ink(color: Color, bold: Bool = false) -> Style { Style { color, background: night, bold } }
pub fn badge(background: Color) -> Style { Style { color: night, background, bold: true } }

pub table of_sign(sign: Sign) -> Color {
  :quiet                 => pencil
  :covered               => chalk
  :bubbling or :rattling => gold
  :erupting              => ember
  :knocking              => sky
}
