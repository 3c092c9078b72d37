// Finds a shape's landmarks: the small windows of packed rows at the tips of its strokes.
//
// A tip is a pixel at one end of a run that has no ink over it, or none under it. Its window faces
// into the shape, away from anything that might touch it there.

import ./bitmap {
  Canvas, Cell, Coordinate, Side, band, each_row, full_row, max_side, or_rows, widen,
}
import ./shapes { mix, row_keys }

// Each tip has three windows. A small one survives more damage, and a large one is shared by fewer
// shapes.
pub const window_count = 3

pub data Tip { x: u8, y: u8, faces_up: Bool, faces_left: Bool }

// The largest window has 22 rows.
const window_rows = 3 * band

type Window {
  size: Side,
  // What each row is multiplied by, in the order that they're stored: facing down, and facing up.
  keys: [[u64; window_rows]; 2],
}

// Holds one shape at a time.
pub type Survey {
  windows: [Window; window_count],
  // Blank rows above and below let a window hang over the edge.
  rows: [u64; max_side + 2 * window_rows] = [0; max_side + 2 * window_rows],
  pub tips: List<Tip> = [],
}

pub fn Survey.new(cell: Cell) -> Survey {
  side = max(cell.width, cell.height)
  Survey { windows: [Window(side.ceil_div(8)), Window(side.ceil_div(5)), Window(side.ceil_div(3))] }
}

fn Window.new(size: Side) -> Window {
  var keys = [[u64(0); window_rows]; 2]
  for i in 0..size {
    keys[0][i] = row_keys[i]
    keys[1][size.round_up(band) - 1 - i] = row_keys[i]
  }

  Window { size, keys }
}

// Lists the tips of the shape at the top left of a canvas. Those that face the same way are in
// reading order.
pub inline fn Survey.find_tips(edit self, shape: Canvas, cell_height: Side) {
  each_row(cell_height, (y, _) => @rows[window_rows + y] = shape[y])
  @tips.clear()
  for faces_up in [false, true] {
    behind = window_rows + if faces_up { 1 } else { -1 }
    var exposed_rows = or_rows(cell_height, y => {
      if shape[y] & ~widen(@rows[behind + y]) != 0 { u64(1) << y } else { 0 }
    })

    while exposed_rows != 0 {
      y = exposed_rows.trailing_zeros()
      exposed_rows &= exposed_rows - 1
      row = shape[y]
      exposed = row & ~widen(@rows[behind + y])
      @add_tips(exposed & ~(row <<% 1), y, faces_up, false)
      @add_tips(exposed & ~(row >> 1), y, faces_up, true)
    }
  }
}

inline fn Survey.add_tips(edit self, row: u64, y: Coordinate, faces_up: Bool, faces_left: Bool) {
  var left = row
  while left != 0 {
    @tips.push(Tip { x: u8(left.trailing_zeros()), y: u8(y), faces_up, faces_left })
    left &= left - 1
  }
}

// Returns a hash of one of a tip's windows, and of its size and direction. It's never 0.
pub inline fn Survey.landmark(self, tip: Tip, which: Int) -> u64 {
  window = @windows[which]
  (x, size) = (Coordinate(tip.x), window.size)
  span = size.round_up(band)
  rows = @rows[window_rows + tip.y - Int(tip.faces_up) * (span - 1)..][..window_rows]
  keys = window.keys[Int(tip.faces_up)]
  (raise, lower) = if tip.faces_left { (63 - x, max_side - size) } else { (0, x) }
  var lanes = [u64(0); band]
  for b in 0..window_rows / band {
    if b * band >= span { break }
    for k in 0..band {
      lanes[k] +%= (((rows[b * band + k] <<% raise) >> lower) & full_row(size))
        *% keys[b * band + k]
    }
  }

  var sum =
    mix(u64(4 * size + 2 * Int(tip.faces_up) + Int(tip.faces_left))) *% row_keys[max_side - 1]
  for k in 0..band { sum +%= lanes[k] }
  mix(sum) | 1
}
