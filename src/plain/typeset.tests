// The plain way to set a text, from a sheet's own bitmaps and a pixel at a time.

import /src/sheet { Character, Sheet }

// Returns what `text` prints, or its message if the text has a fault.
pub fn set(font: Sheet, text: [u8]) -> Text {
  var lines = (text.strip_prefix("\u{FEFF}") else text).replace("\r\n", "\n")
    .split('\n')
    .map(line => copy line)
  if lines.last() is some(last) and last.is_empty() { _ = lines.pop() }

  var printed = ""
  for i, line in lines {
    var valid = line.size, characters = List<Character>()
    while line[..valid].utf8() is none { valid -= 1 }
    for symbol in line[..valid].utf8_lossy().chars {
      name = "U+{Int(symbol).hex(4).upper_ascii()}"
      character = font.characters.first_where(character => character.code == Int(symbol))
        else return "line {i + 1}: the font has no character {name}"
      characters.push(character)
    }

    if valid < line.size { return "line {i + 1}: the text isn't UTF-8" }
    printed.add(show(characters, font.cell.height))
  }

  printed
}

fn show(strip: [Character], height: Int) -> Text {
  var shown = ""
  for y in 0..height by 2 {
    var line = ""
    for character in strip {
      for x in 0..character.width {
        upper = (character.rows[y] >> x) & 1
        lower = ((character.rows.get(y + 1) else 0) >> x) & 1
        line.add([" ", "▀", "▄", "█"][Int(upper + 2 * lower)])
      }
    }

    shown.add("{line.trim_end()}\n")
  }

  shown
}
