// Invents a script in the manner of Chinese. Strokes make radicals, pairs of radicals make
// compounds, and most characters set a common radical beside, above or around one of those.
//
// Only the bitmaps come out, with what makes a real font hard: a component is redrawn for each size
// of box, neighbors sometimes touch, and some characters are retouched or share nothing.

import random { Rng }
import ./bitmap { Cell, max_side }
import ./sheet { Character, Sheet, max_code }

const first_code = 0xF0000  // Unicode's last two planes are for private use.

pub type Count = Int where 0 <= it <= max_code + 1 - first_code
pub type CellSide = Int where 16 <= it <= max_side

const radical_count = 214
const body_count = 900

// Strokes are designed on a grid whose lines are numbered from 0 to this.
const grid = 4

data Stroke { x1: Int, y1: Int, x2: Int, y2: Int }
data Area { x: Int, y: Int, width: Int, height: Int }

// In a pair, the first component gets so many sixths of the room.
type Component =
  | radical(List<Stroke>)
  | beside(Component, Component, sixths: Int)
  | above(Component, Component, sixths: Int)
  | framed(frame: List<Stroke>, Component)

// Returns `count` different characters. The same arguments always give the same sheet.
pub fn invent(count: Count, side: CellSide, seed: Int) -> Sheet {
  var rng = random.new(seed)
  radicals = List.filled_by(radical_count, _ => new_radical(edit rng, 1))
  bodies = List.filled_by(body_count, _ => new_body(edit rng, radicals))
  cell = Cell { width: side, height: side }
  var characters = List<Character>(), seen = Set<List<u64>>()
  while characters.size < count {
    var rows = cell.blank()
    component = new_character(edit rng, radicals, bodies)
    paint(component, Area { x: 0, y: 0, width: side - 1, height: side - 1 }, edit rng, edit rows)
    if rng.chance(0.15) { retouch(edit rng, edit rows) }
    if seen.has(rows) { continue }

    seen.add(rows)
    characters.push(Character { code: first_code + characters.size, width: side, rows })
  }

  Sheet { cell, characters }
}

fn new_radical(edit rng: Rng, fewest_strokes: Int) -> Component {
  var strokes = new_skeleton(edit rng)
  for _ in 0..rng.between(fewest_strokes, fewest_strokes + 2) {
    added = new_stroke(edit rng)
    strokes.push(added)
    if rng.chance(0.6) {
      strokes.push(stroke(grid - added.x1, added.y1, grid - added.x2, added.y2))
    }
  }

  :radical(strokes)
}

// Returns a cross, a box or a pair of legs under a bar, which keeps a radical from looking empty.
fn new_skeleton(edit rng: Rng) -> List<Stroke> {
  middle = grid / 2
  y = rng.between(0, middle)
  bar = stroke(0, y, grid, y)
  match rng.below(3) {
    0 => [bar, stroke(middle, 0, middle, grid)]
    1 => box_sides(y / 2, rng.between(grid - 1, grid))
    else => [
      bar,
      stroke(middle, 0, middle, middle),
      stroke(middle, middle, 0, grid),
      stroke(middle, middle, grid, grid),
    ]
  }
}

// Returns the sides in clockwise order, from the bottom.
fn box_sides(top: Int, bottom: Int) -> List<Stroke> {
  [
    stroke(0, bottom, grid, bottom),
    stroke(0, top, 0, bottom),
    stroke(0, top, grid, top),
    stroke(grid, top, grid, bottom),
  ]
}

fn new_stroke(edit rng: Rng) -> Stroke {
  across = rng.between(0, grid)
  from = rng.between(0, grid - 2)
  to = rng.between(from + 2, grid)
  corner = rng.between(0, grid - 1)
  match rng.below(10) {
    0..=3 => stroke(from, across, to, across)
    4..=6 => stroke(across, from, across, to)
    7 => stroke(grid / 2, from, 0, to)
    8 => stroke(grid / 2, from, grid, to)
    else => stroke(corner, from, corner + 1, from + 1)
  }
}

fn stroke(x1: Int, y1: Int, x2: Int, y2: Int) -> Stroke { Stroke { x1, y1, x2, y2 } }

fn new_body(edit rng: Rng, radicals: [Component]) -> Component {
  first = pick(edit rng, radicals)
  second = pick(edit rng, radicals)
  if rng.chance(0.3) { first } else { :above(first, second, 3) }
}

fn new_character(edit rng: Rng, radicals: [Component], bodies: [Component]) -> Component {
  key = pick(edit rng, radicals)
  other = pick(edit rng, radicals)
  body = pick(edit rng, bodies)
  match rng.below(100) {
    0..=44 => :beside(key, body, 2)
    45..=56 => :beside(body, key, 4)
    57..=64 => :beside(body, pick(edit rng, bodies), 3)
    65..=76 => :above(key, body, 2)
    77..=84 => :above(body, key, 4)
    85..=92 => :above(key, :beside(other, pick(edit rng, radicals), 3), 3)
    93..=98 => :framed(new_frame(edit rng), body)
    else => new_radical(edit rng, 4)
  }
}

// Returns from two to four sides of a box.
fn new_frame(edit rng: Rng) -> List<Stroke> {
  first = rng.below(2)
  box_sides(0, grid)[first..rng.between(first + 2, 4)]
}

// Picks the early components far more often than the late ones, as a real script does.
fn pick(edit rng: Rng, components: [Component]) -> Component {
  among = rng.between(1, components.size)
  components[rng.below(among)]
}

fn paint(component: Component, area: Area, edit rng: Rng, edit rows: [u64]) {
  match component {
    :radical(strokes) => {
      // A nudge closes the gap to the next component, so the two may touch.
      nudged = Area { ..area, x: area.x + Int(rng.chance(0.08)), y: area.y + Int(rng.chance(0.08)) }
      for each_stroke in strokes { paint_stroke(each_stroke, nudged, edit rows) }
    }
    :beside(left, right, sixths) => {
      split = ((area.width + 1) * sixths + 3) / 6
      paint(left, Area { ..area, width: split - 1 }, edit rng, edit rows)
      paint(
        right,
        Area { ..area, x: area.x + split, width: area.width - split },
        edit rng,
        edit rows,
      )
    }
    :above(top, bottom, sixths) => {
      split = ((area.height + 1) * sixths + 3) / 6
      paint(top, Area { ..area, height: split - 1 }, edit rng, edit rows)
      paint(
        bottom,
        Area { ..area, y: area.y + split, height: area.height - split },
        edit rng,
        edit rows,
      )
    }
    :framed(frame, inside) => {
      for side in frame { paint_stroke(side, area, edit rows) }
      paint(inside, area.inset(rows.size / 8), edit rng, edit rows)
    }
  }
}

fn Area.inset(self, margin: Int) -> Area {
  Area { x: @x + margin, y: @y + margin, width: @width - 2 * margin, height: @height - 2 * margin }
}

fn paint_stroke(line: Stroke, area: Area, edit rows: [u64]) {
  pen = if rows.size < 44 { 1 } else { 2 }
  (x1, x2) = (line.x1 * (area.width - pen) / grid, line.x2 * (area.width - pen) / grid)
  (y1, y2) = (line.y1 * (area.height - pen) / grid, line.y2 * (area.height - pen) / grid)
  steps = max(max((x2 - x1).abs(), (y2 - y1).abs()), 1)
  for step in 0..=steps {
    x = area.x + (x1 * (steps - step) + x2 * step + steps / 2) / steps
    y = area.y + (y1 * (steps - step) + y2 * step + steps / 2) / steps
    for i in 0..pen { rows[y + i] |= bitmap.full_row(pen) << x }
  }
}

// Flips a few pixels on or beside the strokes, as a designer would.
fn retouch(edit rng: Rng, edit rows: [u64]) {
  var inked = List<(Int, Int)>()
  bitmap.each_pixel(rows, (x, y) => inked.push((x, y)))
  count = rng.between(1, 3)
  for (x, y) in rng.sample(inked, count) {
    column = (x + rng.between(-1, 1)).clamp(0, rows.size - 1)
    rows[y] ^= u64(1) << column
  }
}
