// Collects the lines of the map, so that those that meet in a cell are drawn as one character.
// Points may be far outside the sheet, and cost no more for that.
import extra/tui { Frame, Style }

// Where lines meet, the one that's later in this table decides the color.
pub table Tone | style: Style {
  plain        | Style { color: :numbered(243) }
  cursor       | Style { bold: true }
  line_a       | Style { color: :cyan, bold: true }
  line_b       | Style { color: :magenta, bold: true }
  shared       | Style { color: :yellow, bold: true }
}

pub fn Tone.or_brighter(self, other: Tone) -> Tone {
  if Int(other) > Int(self) { other } else { self }
}

pub data Point { x: Int, y: Int }

// A solid line has an arm toward each neighbor that it joins, with one bit for each.
const up: u8 = 1
const down: u8 = 2
const left: u8 = 4
const right: u8 = 8

const glyphs_by_arms: [Str; 16] = [
  " ", "│", "│", "│", "─", "╯", "╮", "┤", "─", "╰", "╭", "├", "─", "┴", "┬", "┼",
]

// A dotted line is drawn in Braille, which has two columns of four dots in each cell.
const first_braille: u32 = 0x2800
const dot_bits: [[u8; 4]; 2] = [[0x01, 0x02, 0x04, 0x40], [0x08, 0x10, 0x20, 0x80]]

type Ink { bits: u8 = 0, tone: Tone = :plain }

fn Ink.add(edit self, bits: u8, tone: Tone) {
  @bits |= bits
  @tone = @tone.or_brighter(tone)
}

pub type Sheet { columns: Size, rows: Size, solid: List<Ink>, dotted: List<Ink> }

pub fn Sheet.new(columns: Size, rows: Size) -> Sheet {
  blank = List.filled(columns * rows, Ink {})
  Sheet { columns, rows, solid: blank, dotted: blank }
}

pub fn Sheet.has(self, point: Point) -> Bool { 0 <= point.x < @columns and 0 <= point.y < @rows }

fn Sheet.add_arm(edit self, point: Point, arm: u8, tone: Tone) {
  if @has(point) { @solid[point.y * @columns + point.x].add(arm, tone) }
}

// Draws a solid line that goes down from `from`, and then right to `to`.
pub fn Sheet.elbow(edit self, from: Point, to: Point, tone: Tone) {
  for y in max(from.y, -1)..min(to.y, @rows) {
    @add_arm(Point { x: from.x, y }, down, tone)
    @add_arm(Point { x: from.x, y: y + 1 }, up, tone)
  }

  for x in max(from.x, -1)..min(to.x, @columns) {
    @add_arm(Point { x, y: to.y }, right, tone)
    @add_arm(Point { x: x + 1, y: to.y }, left, tone)
  }
}

// Draws a dotted line that leaves `from` and reaches `to` level, with an S between them. `to` has
// to be the one on the right.
pub fn Sheet.curve(edit self, from: Point, to: Point, tone: Tone) {
  require from.x <= to.x

  (first_x, end_x) = (2 * from.x, 2 * to.x + 2)
  (first_y, last_y) = (4 * from.y + 1, 4 * to.y + 1)
  for x in max(first_x, 0)..min(end_x, 2 * @columns) {
    enters = first_y + eased(last_y - first_y, x - first_x, end_x - first_x)
    leaves = first_y + eased(last_y - first_y, x + 1 - first_x, end_x - first_x)
    for y in max(min(enters, leaves), 0)..=min(max(enters, leaves), 4 * @rows - 1) {
      if y != leaves or y == enters {
        @dotted[y / 4 * @columns + x / 2].add(dot_bits[x % 2][y % 4], tone)
      }
    }
  }
}

// Returns how much of `distance` is covered after `step` of `steps`, starting and ending slowly.
fn eased(distance: Int, step: Int, steps: Int) -> Int {
  t = F64(step) / F64(steps)
  (F64(distance) * t * t * (3.0 - 2.0 * t)).round().to_int() else panic("it's within the distance")
}

// Dotted lines pass behind solid ones.
pub fn Sheet.paint(self, edit frame: Frame) {
  for at, solid in @solid {
    (x, y, dotted) = (at % @columns, at / @columns, @dotted[at])
    if solid.bits != 0 {
      frame.put(x, y, glyphs_by_arms[solid.bits], solid.tone.style)
    } else if dotted.bits != 0 {
      glyph = Char.of(first_braille + dotted.bits) else panic("Braille has all 256 patterns")
      frame.put(x, y, "{glyph}", dotted.tone.style)
    }
  }
}
