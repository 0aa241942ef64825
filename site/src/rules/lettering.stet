// Sets words in capitals that are five pods wide and seven tall.
import ./seating { pod_columns, pod_rows }
import ./stencil { Stencil }

// Any message this long fits on the wall.
pub const longest_message = 60

// Both of these include the gap before the next letter.
const letter_width = 6
const letter_height = 8

// The font has these letters in this order.
const alphabet = "ABCDEFGHIJKLMNOPQRSTUVWXYZ0123456789.,!?'-:()+& "
const letters_per_band = 16
const font = """
  .###. ####. .###. ####. ##### ##### .###. #...# .###. ..### #...# #.... #...# #...# .###. ####.
  #...# #...# #...# #...# #.... #.... #...# #...# ..#.. ...#. #..#. #.... ##.## ##..# #...# #...#
  #...# #...# #.... #...# #.... #.... #.... #...# ..#.. ...#. #.#.. #.... #.#.# ##..# #...# #...#
  ##### ####. #.... #...# ####. ####. #.### ##### ..#.. ...#. ##... #.... #.#.# #.#.# #...# ####.
  #...# #...# #.... #...# #.... #.... #...# #...# ..#.. ...#. #.#.. #.... #...# #..## #...# #....
  #...# #...# #...# #...# #.... #.... #...# #...# ..#.. #..#. #..#. #.... #...# #..## #...# #....
  #...# ####. .###. ####. ##### #.... .###. #...# .###. .##.. #...# ##### #...# #...# .###. #....

  .###. ####. .#### ##### #...# #...# #...# #...# #...# ##### .###. ..#.. .###. ####. ...#. #####
  #...# #...# #.... ..#.. #...# #...# #...# #...# #...# ....# #...# .##.. #...# ....# ..##. #....
  #...# #...# #.... ..#.. #...# #...# #...# .#.#. .#.#. ...#. #..## ..#.. ....# ....# .#.#. ####.
  #...# ####. .###. ..#.. #...# #...# #.#.# ..#.. ..#.. ..#.. #.#.# ..#.. ...#. .###. #..#. ....#
  #.#.# #.#.. ....# ..#.. #...# #...# #.#.# .#.#. ..#.. .#... ##..# ..#.. ..#.. ....# ##### ....#
  #..#. #..#. ....# ..#.. #...# .#.#. ##.## #...# ..#.. #.... #...# ..#.. .#... ....# ...#. #...#
  .##.# #...# ####. ..#.. .###. ..#.. #...# #...# ..#.. ##### .###. .###. ##### ####. ...#. .###.

  .###. ##### .###. .###. ..... ..... ..#.. .###. ..#.. ..... ..... ...#. .#... ..... .##.. .....
  #.... ....# #...# #...# ..... ..... ..#.. #...# ..#.. ..... .##.. ..#.. ..#.. ..#.. #..#. .....
  #.... ...#. #...# #...# ..... ..... ..#.. ....# .#... ..... .##.. .#... ...#. ..#.. #.#.. .....
  ####. ..#.. .###. .#### ..... ..... ..#.. ...#. ..... .###. ..... .#... ...#. ##### .#... .....
  #...# .#... #...# ....# ..... .##.. ..#.. ..#.. ..... ..... .##.. .#... ...#. ..#.. #.#.# .....
  #...# .#... #...# ....# .##.. ..#.. ..... ..... ..... ..... .##.. ..#.. ..#.. ..#.. #..#. .....
  .###. .#... .###. .###. .##.. .#... ..#.. ..#.. ..... ..... ..... ...#. .#... ..... .##.# .....
  """

// The part of a message that the font has letters for. Phones type a curly apostrophe.
fn printable(message: Str) -> Text {
  message.replace("’", "'").upper_ascii().bytes.filter(byte => alphabet.has(byte)).utf8_lossy()
}

pub fn can_print(message: Str) -> Bool { printable(message).size == message.char_count() }

// The letters shrink from the wanted scale if that's what it takes to fit the wall with no word
// broken.
pub fn typeset(message: Str, wanted_scale: Int) -> Stencil {
  text = printable(message)
  for scale in reverse 2..=wanted_scale {
    width = pod_columns / (letter_width * scale)
    rows = rows_of(wrap(text, width))
    if rows.size * scale <= pod_rows and text.words().all(word => word.size <= width) {
      return Stencil { rows, scale }
    }
  }

  Stencil { rows: rows_of(wrap(text, pod_columns / letter_width)), scale: 1 }
}

fn wrap(text: Str, width: Int) -> List<Text> {
  var lines = List<Text>()
  for word in text.words() {
    if lines.last() is some(line) and line.size + 1 + word.size <= width {
      lines[lines.size - 1].add(" {word}")
    } else {
      for piece in word.bytes.chunks(width) { lines.push(piece.utf8_lossy()) }
    }
  }

  lines
}

fn rows_of(lines: [Text]) -> List<Text> {
  font_rows = font.lines()
  var rows = List<Text>()
  for line in lines {
    if not rows.is_empty() { rows += ["", ""] }
    for y in 0..letter_height - 1 {
      rows.push(line.bytes.map(letter => row_of_letter(font_rows, letter, y)).join("."))
    }
  }

  rows
}

fn row_of_letter(font_rows: [Str], letter: u8, y: Int) -> Text {
  index = alphabet.find(letter) else panic("only printable letters are set")
  left = index % letters_per_band * letter_width
  font_rows[index / letters_per_band * letter_height + y][left..left + letter_width - 1]
}
