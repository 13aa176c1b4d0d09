// Sets a line of circus lettering, with a block shadow and a row of bulbs down every stroke.
import browser
import ../rules/vector { Vector, xy }
import ./alphabet { Letter }
import ./ink { Pen }

const spacing = 50.0
const margin = 22.0
const letter_height = 120.0

// The pen is this many times wider than it's high, which makes upright strokes fat.
const nib_ratio = 1.55
const nib_height = 13.0

// The arch is how far the middle of the line rises above its ends.
pub table Style | face: Str     | rim: Str  | shadow: Str | bulbs: Str    | arch: F64 {
  masthead      | ink.red       | ink.white | ink.navy    | ink.pale_gold | 56.0
  headline      | ink.pale_gold | ink.navy  | ink.red     | ink.orange    | 0.0
  triumph       | ink.white     | ink.navy  | ink.blue    | ink.gold      | 0.0
}

// Sizes the canvas to fit the words. Anything that the alphabet lacks is left out.
pub fn paint(canvas: HTMLCanvasElement, words: Str, style: Style, density: F64) {
  letters = words.upper_ascii().bytes.filter_map(alphabet.letter_for)
  width = letters.sum(letter => letter.width + spacing) + 2.0 * margin
  height = letter_height + style.arch + 2.0 * margin + 8.0
  ink.keep_painted(canvas, width, height, density, pen => draw_line(pen, letters, style, width))
}

fn draw_line(pen: Pen, letters: [Letter], style: Style, width: F64) {
  var placed = List<(Letter, Vector)>(), x = margin + spacing / 2.0 - 4.0
  for letter in letters {
    from_middle = (2.0 * x + letter.width) / width - 1.0
    placed.push((letter, xy(x, margin + style.arch * from_middle * from_middle)))
    x += letter.width + spacing
  }

  for (letter, place) in placed {
    for depth in [0.0, 4.0, 8.0] {
      ink.at(pen, place + depth, () => trace_letter(pen, letter, style.shadow, 11.0))
    }
  }

  for (letter, place) in placed { ink.at(pen, place, () => draw_face(pen, letter, style)) }
}

fn draw_face(pen: Pen, letter: Letter, style: Style) {
  trace_letter(pen, letter, style.rim, 4.5)
  trace_letter(pen, letter, style.face, 0.0)
  pen.set_line_dash([0.01, 14.98])
  ink.line(pen, letter.skeleton, color: style.bulbs, width: 5.0)
}

// The spread fattens the letter, for its rim and its outline.
fn trace_letter(pen: Pen, letter: Letter, color: Str, spread: F64) {
  for x in letter.spurs {
    spur = "M{x - 17.0} 60l17-16l17 16l-17 16Z"
    ink.fill(pen, spur, color)
    ink.line(pen, spur, color: color, width: 1.0 + spread * 1.3)
  }

  heads = letter.heads.map(x => "M{x - 9.0}-3q7 2 9 16q2-14 9-16")
  feet = letter.feet.map(x => "M{x - 9.0} 123q7-2 9-16q2 14 9 16")

  // The path is squeezed and the canvas is stretched, so that only the nib changes shape.
  squeezed = Path2D()
  squeezed.add_path(Path2D(letter.skeleton + (heads + feet).join("")), a: 1.0 / nib_ratio)
  pen.save()
  pen.scale(nib_ratio, 1)
  pen.stroke_style = color
  pen.line_width = nib_height + spread
  pen.stroke(squeezed)
  pen.restore()
}
