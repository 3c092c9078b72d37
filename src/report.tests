import ./bitmap { Cell }
import ./designs
import ./pictures { patch_of }
import ./plain/design as plain { Recipe, pixel, place }

fn sample() -> Design {
  designs.from_plain(plain.Design {
    cell: Cell { width: 8, height: 4 },
    depth_limit: 2,
    parts: [[patch_of("## #.")], [place(0, 0, 0), place(0, 3, 1)]],
    recipes: [
      Recipe { code: 65, marks: [place(1, 3, 0), pixel(3, 0), place(0, 0, 2), pixel(0, 0)] },
    ],
  })
}

test "explain shows where each pixel comes from" {
  expect explain(sample(), sample().recipes.marks, 8).join("\n") == """
    + . . - A . . .
    . . . A . . A A
    B B . . . . A .
    B . . . . . . .
    A part 1 at 3,0
        part 0 at 0,0
          2x2 patch at 0,0
        part 0 at 3,1
          2x2 patch at 0,0
    B part 0 at 0,2
        2x2 patch at 0,0
    ± pixel at 3,0
    ± pixel at 0,0
    """
}

// The patch takes 17 bits, a pixel 7, the two parts' placements 7 and 9, and an offset 7.
test "the accounts and the summary, worked by hand" {
  expect parts(sample()).map(line => line.words().list().join(" "))
    == ["part depth placed saves occupies", "0 1 3 30 28", "1 2 1 5 21"]
  expect summary(sample()).map(line => line.trim()) == [
    "4 bytes as plain bitmaps: 1 character of 8x4",
    "32 bytes packed, of which",
    "4 bytes   2 parts, nested 2 deep (the limit is 2)",
    "2 bytes   2 placements",
    "2 bytes   2 corrected pixels",
    "0 bytes   0 patches",
    "25 bytes   header and indexes",
  ]
}

test "the summary counts each plain bitmap at its own width" {
  lines = summary(designs.from_plain(plain.Design {
    cell: Cell { width: 10, height: 3 },
    depth_limit: 1,
    recipes: [Recipe { code: 65, marks: [], width: 1 }, Recipe { code: 66, marks: [] }],
  }))

  expect lines[0].trim() == "5 bytes as plain bitmaps: 2 characters of up to 10x3"
}
