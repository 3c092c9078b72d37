// The plain way to set a text, from a sheet's own bitmaps and a pixel at a time.

import /src/sheet { Character, Sheet }

// Returns what `text` prints, or its message if the text has a fault.
pub fn set(font: Sheet, text: [u8], limit: Int?) -> Text {
  var lines = (text.strip_prefix("\u{FEFF}") else text).replace("\r\n", "\n")
    .split('\n')
    .map(line => copy line)
  if lines.last() is some(last) and last.is_empty() { _ = lines.pop() }

  var printed = ""
  for i, line in lines {
    var valid = line.size, characters = List<Character>()
    while line[..valid].utf8() is none { valid -= 1 }
    for symbol in line[..valid].utf8_lossy().chars {
      name = "U+{Int(symbol).hex(4).upper_ascii()}"
      character = font.characters.first_where(character => character.code == Int(symbol))
        else return "line {i + 1}: the font has no character {name}"
      if limit is some(most) and character.width > most {
        return "line {i + 1}: {name} is wider than {most} pixels"
      }

      characters.push(character)
    }

    if valid < line.size { return "line {i + 1}: the text isn't UTF-8" }
    strips: List<List<Character>> = if limit is some(most) {
      wrap(characters, most)
    } else {
      [characters]
    }

    for strip in strips { printed.add(show(strip, font.cell.height)) }
  }

  printed
}

// Tries every end for each strip.
fn wrap(line: [Character], limit: Int) -> List<List<Character>> {
  var rest = trimmed(line), strips = List<List<Character>>()
  loop {
    fitting = List
      .filled_by(rest.size, i => i + 1)
      .filter(end => trimmed(rest[..end]).sum(character => character.width) <= limit)
    breaks = fitting.filter(
      end => end == rest.size or rest[end - 1..end + 1].any(character => {
        character.code == 0x20 or character.code >= 0x2E80
      })
    )

    end = breaks.last() else fitting.last() else 0
    strips.push(trimmed(rest[..end]))
    rest = trimmed(rest[end..])
    if rest.is_empty() { return strips }
  }
}

fn trimmed(characters: [Character]) -> List<Character> {
  first = characters.find_where(character => character.code != 0x20) else return []
  last = characters.find_last_where(character => character.code != 0x20) else return []
  copy characters[first..=last]
}

fn show(strip: [Character], height: Int) -> Text {
  var shown = ""
  for y in 0..height by 2 {
    var line = ""
    for character in strip {
      for x in 0..character.width {
        upper = (character.rows[y] >> x) & 1
        lower = ((character.rows.get(y + 1) else 0) >> x) & 1
        line.add([" ", "▀", "▄", "█"][Int(upper + 2 * lower)])
      }
    }

    shown.add("{line.trim_end()}\n")
  }

  shown
}
