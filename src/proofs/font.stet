// Describes what `Font.draw_marks` has left to draw. A level's depth is its index among the outer
// ones.

part of font

spec fn Font.can_resume(self, level: Level) -> Bool {
  level.input.bytes == @records.bytes and level.left < @cell.width and level.top < @cell.height
}

spec fn Font.level_fits(self, level: Level, depth: Int) -> Bool {
  fits(self, marks_in(level.input), @depth_limit - depth, level.left, level.top)
}

spec fn Font.level_marks(self, level: Level, depth: Int) -> Int {
  bounds(self, marks_in(level.input), @depth_limit - depth).marks
}

spec fn Font.level_inks(self, level: Level, depth: Int, x: Int, y: Int) -> Bool {
  is_inked(self, marks_in(level.input), @depth_limit - depth, x - level.left, y - level.top)
}

spec fn Font.all_fit(self, levels: [Level]) -> Bool {
  last = levels.size - 1
  last < 0 or (@level_fits(levels[last], last) and @all_fit(levels[..last]))
}

spec fn Font.all_marks(self, levels: [Level]) -> Int {
  claim result >= 0

  last = levels.size - 1
  if last < 0 {
    0
  } else {
    @level_marks(levels[last], last) + @all_marks(levels[..last])
  }
}

spec fn Font.all_ink(self, levels: [Level], x: Int, y: Int) -> Bool {
  last = levels.size - 1
  last >= 0 and (@level_inks(levels[last], last, x, y) != @all_ink(levels[..last], x, y))
}

// Whether the canvas lacks just the ink of the marks that are left.
spec fn Font.owes(self, marks: Fields, level: Level, outer: [Level], canvas: Canvas) -> Bool {
  every y in 0..max_side {
    every x in 0..max_side {
      (has_bit(canvas[y], x) != is_inked(self, marks_in(marks), @depth_limit, x, y))
        == (@level_inks(level, outer.size, x, y) != @all_ink(outer, x, y))
    }
  }
}

proof fn Font.flipping_mark(
  self,
  marks: Fields,
  before: Level,
  level: Level,
  outer: [Level],
  earlier: Canvas,
  canvas: Canvas,
) {
  spec mark = mark_at(self, before.input.at)
  spec levels = @depth_limit - outer.size

  require @owes(marks, before, outer, earlier), before.input.at < before.input.end
  require level.input.is_rest_of(before.input, mark.end),
    level.left == before.left,
    level.top == before.top
  require figures.is_flipped(
    canvas,
    earlier,
    self,
    mark.figure,
    levels,
    level.left + mark.x,
    level.top + mark.y,
  )

  claim @owes(marks, level, outer, canvas)
}

proof fn Font.entering_part(
  self,
  marks: Fields,
  before: Level,
  level: Level,
  outer: [Level],
  canvas: Canvas,
  number: Int,
) {
  spec mark = mark_at(self, before.input.at)
  spec depth = outer.size - 1

  require 0 <= depth < @depth_limit,
    @owes(marks, before, outer[..depth], canvas),
    before.input.at < before.input.end
  require outer[depth].input.is_rest_of(before.input, mark.end),
    outer[depth].left == before.left,
    outer[depth].top == before.top
  require mark.figure == :part(number), figures.marks_of_part(self, number) == marks_in(level.input)
  require level.left == before.left + mark.x, level.top == before.top + mark.y

  claim @owes(marks, level, outer, canvas)
}
