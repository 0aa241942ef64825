// Draws everyone who's in view. Most of them look just like somebody else, so each frame draws one
// of each kind on a sheet, and copies it from there.
import browser
import /site/src/rules/seating { Seat }
import /site/src/rules/spin
import /site/src/rules/wall { Wall }
import ./figure
import ./layout { Layout, ramp }
import ./sheet { Pen }

// Any more figures than this would be too slow to draw, and too small to make out.
const most_figures = 3000.0

type Sprite = body(Seat) | head(Seat)

// A place on the screen for the sprite that has this number.
data Use { sprite: Int, x: F64, y: F64 }

// `numbers` finds a sprite by its key, which is the same for those that look alike.
type Cast { numbers: Map<Int, Int> = Map(), sprites: List<Sprite> = [], places: List<Use> = [] }

fn Cast.add(edit self, key: Int, sprite: Sprite, x: F64, y: F64) {
  number = @numbers.get_or_insert(key, @sprites.size)
  if number == @sprites.size { @sprites.push(sprite) }
  @places.push(Use { sprite: number, x, y })
}

pub fn paint(pen: Pen, spare: Pen, staff: Wall, now: Int, place: Layout) {
  smallest = max((F64(pen.canvas.width * pen.canvas.height) / most_figures).sqrt(), 12.0)
  if place.tile <= smallest { return }
  cast = cast_of(staff, now, place)
  cell = place.tile.ceil().to_int_clamped(1)
  per_row = max(2048 / cell, 1)

  // The height is rounded up, so that it seldom changes.
  sheet.resize(spare, 2048, (cast.sprites.size.ceil_div(per_row) * cell).ceil_div(128) * 128)
  spare.clear_rect(0, 0, spare.canvas.width, spare.canvas.height)
  for number, sprite in cast.sprites {
    spare.translate(number % per_row * cell, number / per_row * cell)
    match sprite {
      :body(seat) => figure.draw_body(spare, place.tile, staff.at(seat), now)
      :head(seat) =>
        figure.draw_head(spare, place.tile, figure.head_of(seat), staff.at(seat).facing(now))
    }

    spare.reset_transform()
  }

  source = spare.canvas
  pen.global_alpha = ramp(place.tile, smallest, smallest * 1.5)
  for Use { sprite, x, y } in cast.places {
    pen.draw_image(
      source,
      sprite % per_row * cell,
      sprite / per_row * cell,
      cell,
      cell,
      x,
      y,
      cell,
      cell,
    )
  }

  pen.global_alpha = 1
}

fn cast_of(staff: Wall, now: Int, place: Layout) -> Cast {
  // Poses count as alike if they're about a pixel apart.
  angle_step = spin.full_turn / place.tile.to_int_clamped(1, 360)
  phase_step = (160.0 / place.tile).to_int_clamped(1)
  var cast = Cast {}
  for row in place.down.first..place.down.end {
    for column in place.across.first..place.across.end {
      seat = place.grid.occupant(staff, column, row) else continue
      person = staff.at(seat)
      angle = person.facing(now) / angle_step
      arms = spin.ticks_pulled(person.phase(now)).ceil_div(phase_step)
      head = figure.head_of(seat)
      (x, y) = (place.across.edge(column).round(), place.down.edge(row).round())
      cast.add(key_of(angle, 0, Int(person.load), arms), :body(seat), x, y)
      cast.add(key_of(angle, 1 + Int(head.haircut), head.skin, head.hair), :head(seat), x, y)
    }
  }

  cast
}

// All but the angle are below 32.
fn key_of(angle: Int, kind: Int, first: Int, second: Int) -> Int {
  ((angle * 32 + kind) * 32 + first) * 32 + second
}
