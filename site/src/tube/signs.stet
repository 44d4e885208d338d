// Ready-made signs. Their tubes are bent along lines, like those that someone draws.
import shading { Vec2, vec2 }
import ../rules/gas { Gas }
import ./bending
import ./layout { Layout, Part }

// `rounding` is how far from a corner the line may start to curve.
pub table Sign | label: Str | rounding: F32 {
  cocktail     | "Cocktail" | 26
  martini      | "Martini"  | 26
  flamingo     | "Flamingo" | 60
  open         | "Open"     | 60
  heart        | "Heart"    | 70
  straight     | "Straight" | 0
}

// The corners of each tube's outline, from the cathode to the anode, as x,y pairs.
const cocktail_outline = """
  34,140 92,140 92,168 -92,168 -92,140 0,140 0,32 -160,-128 160,-128 12,20 -24,-54 -20,-90 22,-92
  26,-50 -12,-44 -26,-76 -72,-182
  """

const martini_glass = "34,140 92,140 92,168 -92,168 -92,140 0,140 0,32 -160,-128 160,-128 32,0"
const martini_olive = "-34,-60 -20,-30 20,-30 36,-64 20,-98 -20,-98 -28,-90"
const martini_stick = "6,-68 90,-196"

const flamingo_outline = """
  -138,-104 -134,-138 -106,-140 -90,-176 -40,-172 -34,-120 -92,-62 -88,8 -10,34 70,18 140,22
  80,-50 0,-66 -46,-28 6,-6 6,60 6,196 34,196 30,150 104,96 60,84 -34,96
  """

const open_outline = """
  -150,-44 -205,-50 -215,40 -140,45 -128,-40 -172,-48 -150,-5 -100,-20 -78,-70 -84,20 -96,125
  -124,110 -84,0 -55,-52 -10,-35 -18,40 -70,40 -50,10 -10,46 50,14 84,-25 55,-56 20,-15 40,48
  95,30 125,-60 134,-10 118,62 150,-30 195,-52 192,45 235,25
  """

const heart_outline = """
  -18,132 -160,0 -150,-125 -40,-135 30,-40 0,0 -30,-40 40,-135 150,-125 160,0 18,132
  """

// Each tube's outline and gas. Only the martini has gases of its own.
fn Sign.outlines(self, filling: Gas) -> List<(Str, Gas)> {
  match self {
    :cocktail => [(cocktail_outline, filling)]
    :martini => [(martini_glass, :argon), (martini_olive, :krypton), (martini_stick, :neon)]
    :flamingo => [(flamingo_outline, filling)]
    :open => [(open_outline, filling)]
    :heart => [(heart_outline, filling)]
    :straight => [("-150,0 150,0", filling)]
  }
}

pub fn Sign.layout(self, filling: Gas) -> Layout {
  parts = @outlines(filling).map(((outline, gas)) => {
    corners = outline.words().list().map(pair => parse_corner(pair) else panic("not a corner"))
    line = rounded(corners, @rounding)
    Part { line, shape: bending.bend(line) else panic("a ready-made tube is too short"), gas }
  })

  Layout.of(parts) else panic("a ready-made sign is too large")
}

fn parse_corner(pair: Str) -> Vec2? {
  (x, some(y)) = pair.cut(',') else return none
  vec2(F32(try x.to_int()), F32(try y.to_int()))
}

// A line that cuts each corner with a parabola.
fn rounded(corners: [Vec2], rounding: F32) -> List<Vec2> {
  var line: List<Vec2> = [corners[0]]
  for index in 1..corners.size - 1 {
    corner = corners[index]
    from = toward(corner, corners[index - 1], rounding)
    to = toward(corner, corners[index + 1], rounding)
    for step in 0..=16 {
      part = F32(step) / 16
      line.push(from.mix(corner, part).mix(corner.mix(to, part), part))
    }
  }

  line.push(corners[corners.size - 1])
  line
}

// Goes a distance from one corner toward another, but no more than halfway.
fn toward(from: Vec2, to: Vec2, distance: F32) -> Vec2 {
  from.mix(to, min(distance / (to - from).length(), 0.5))
}
