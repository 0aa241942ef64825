// Keeps square sprites of one size, on as many sheets as they need.
import browser
import ./sheet { Pen }
import ./slots { Slots }

pub const sheet_side = 2048

pub type Side = Int where 1 <= it <= sheet_side

pub type Atlas { pub readonly side: Side, sheets: List<Pen> = [], places: Slots = Slots() }

pub fn Atlas.new() -> Atlas { Atlas { side: 1 } }

// Forgets every sprite, and gives back the sheets' memory.
pub fn Atlas.start_over(edit self, side: Side) {
  @side = side
  @places = Slots()
  for pen in @sheets { sheet.resize(pen, 1, 1) }
}

// A full sheet has this many rows too.
fn Atlas.per_row(self) -> Int { sheet_side / @side }

// Forgets all other sprites, and has those that are missing drawn at the pen's origin.
pub fn Atlas.keep<T>(edit self, wanted: Map<Int, T>, draw: fn(Pen, T)) {
  @make_room(wanted.size)
  for key in @places.keep(wanted.keys()) {
    (pen, x, y) = @place_of(key)
    pen.set_transform(1, 0, 0, 1, x, y)
    pen.clear_rect(0, 0, @side, @side)
    draw(pen, wanted.get(key) else panic("a new key is a wanted one"))
  }
}

// A sheet is kept short, since a browser may copy all of it whenever it's drawn on.
fn Atlas.make_room(edit self, count: Int) {
  per_row = @per_row()
  rows = count.ceil_div(per_row)
  for index in 0..rows.ceil_div(per_row) {
    if index == @sheets.size { @sheets.push(sheet.spare(1, 1)) }
    needed = min(rows - index * per_row, per_row)
    if needed * @side > @sheets[index].canvas.height {
      sheet.resize(@sheets[index], per_row * @side, min(needed + needed / 2, per_row) * @side)
      @places = Slots()
    }
  }
}

fn Atlas.place_of(self, key: Int) -> (Pen, F64, F64) {
  (slot, per_row) = (@places.of_key(key), @per_row())
  row = slot / per_row
  (@sheets[row / per_row], F64(slot % per_row * @side), F64(row % per_row * @side))
}

pub fn Atlas.copy_to(self, pen: Pen, key: Int, x: F64, y: F64, stretch: F64) {
  (source, from_x, from_y) = @place_of(key)
  side = F64(@side)
  pen.draw_image(source.canvas, from_x, from_y, side, side, x, y, side * stretch, side * stretch)
}
