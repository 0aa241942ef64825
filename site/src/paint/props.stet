// A model of each load, standing on the palm of a hand.
import browser
import math { tau }
import /site/src/rules/loads { Load }
import ./sheet { Pen }
import ./solids { Part, Solid, at, solid }

pub fn model(load: Load) -> List<Solid> {
  match load {
    :staplers => [
      solid("#4b4f5c", :block(at(0.0, 0.0, 0.0), at(0.3, 0.04, 0.09))),
      solid("#d9dde3", :rod([at(-0.11, 0.06, 0.0), at(0.11, 0.105, 0.0)], 0.024)),
      solid("#e0392f", :rod([at(-0.115, 0.085, 0.0), at(0.115, 0.16, 0.0)], 0.045)),
    ]
    :coffee => [
      solid("#f08a2c", :rod([at(0.07, 0.23, 0.0), at(0.19, 0.22, 0.0), at(0.19, 0.1, 0.0)], 0.024)),
      solid("#5b3524", :drum(at(0.0, 0.0, 0.0), 0.11, 0.14, 0.1)),
      solid("rgb(235 247 250 / 0.7)", :drum(at(0.0, 0.1, 0.0), 0.14, 0.075, 0.11)),
      solid("#f08a2c", :drum(at(0.0, 0.21, 0.0), 0.075, 0.09, 0.05)),
    ]
    :phones => [
      solid("#2f8f8a", :block(at(0.0, 0.0, 0.0), at(0.24, 0.14, 0.18))),
      solid("#fffaf0", :dot(at(0.0, 0.07, 0.09), 0.038)),
      solid(
        "#3aa8a2",
        :rod(
          [at(-0.14, 0.21, 0.0), at(-0.07, 0.24, 0.0), at(0.07, 0.24, 0.0), at(0.14, 0.21, 0.0)],
          0.032,
        ),
      ),
      solid("#3aa8a2", :ball(at(-0.14, 0.19, 0.0), 0.052)),
      solid("#3aa8a2", :ball(at(0.14, 0.19, 0.0), 0.052)),
    ]
    :binders => binder("#3564c0", 0.0) + binder("#f2c53d", 0.085) + binder("#3564c0", 0.17)
    :cakes => [
      solid("#ffffff", :drum(at(0.0, 0.0, 0.0), 0.18, 0.19, 0.015)),
      solid("#f078a4", :drum(at(0.0, 0.02, 0.0), 0.15, 0.15, 0.11)),
      solid("#fff3dc", :drum(at(0.0, 0.13, 0.0), 0.1, 0.1, 0.09)),
      solid("#d3203c", :ball(at(0.0, 0.26, 0.0), 0.036)),
    ]
    :trophies => [
      solid("#6b4630", :block(at(0.0, 0.0, 0.0), at(0.16, 0.07, 0.16))),
      solid("#e8ae24", :drum(at(0.0, 0.07, 0.0), 0.05, 0.02, 0.1)),
      solid(
        "#e8ae24",
        :rod(
          [
            at(0.0, 0.18, 0.0), at(-0.15, 0.23, 0.0), at(-0.18, 0.33, 0.0), at(0.18, 0.33, 0.0),
            at(0.15, 0.23, 0.0), at(0.0, 0.18, 0.0),
          ],
          0.018,
        ),
      ),
      solid("#f5c22e", :drum(at(0.0, 0.17, 0.0), 0.055, 0.115, 0.19)),
    ]
    :monitors => [
      solid("#b9ae94", :drum(at(0.0, 0.0, 0.0), 0.1, 0.07, 0.05)),
      solid("#e0d6bc", :block(at(0.0, 0.05, 0.0), at(0.31, 0.27, 0.25))),
      solid("#1d3b34", front(0.12, 0.1, 0.285, 0.125)),
      solid("#6dff9c", front(0.08, 0.22, 0.245, 0.125)),
    ]
    :goldfish => [
      solid("#8fd8f7", :ball(at(0.0, 0.17, 0.0), 0.175)),
      solid("#d7f2fd", :drum(at(0.0, 0.31, 0.0), 0.095, 0.11, 0.035)),
      solid(
        "#ff7a1a",
        :rod([at(-0.1, 0.18, 0.0), at(-0.04, 0.14, 0.0), at(-0.1, 0.1, 0.0)], 0.022),
      ),
      solid("#ff7a1a", :rod([at(0.0, 0.14, 0.0), at(0.05, 0.14, 0.0)], 0.05)),
      solid("#33303d", :ball(at(0.065, 0.15, 0.0), 0.004)),
    ]
    :ferns => fern()
  }
}

// An upright rectangle on the front of a block.
fn front(half_width: F64, low: F64, high: F64, z: F64) -> solids.Shape {
  :patch([
    at(-half_width, low, z),
    at(half_width, low, z),
    at(half_width, high, z),
    at(-half_width, high, z),
  ])
}

fn binder(color: Str, y: F64) -> List<Solid> {
  [
    solid(color, :block(at(0.0, y, 0.0), at(0.3, 0.085, 0.23))),
    solid("#ffffff", front(0.08, y + 0.025, y + 0.06, 0.115)),
  ]
}

fn fern() -> List<Solid> {
  pot: List<Solid> = [
    solid("#c9693d", :drum(at(0.0, 0.0, 0.0), 0.08, 0.11, 0.15)),
    solid("#b55a32", :drum(at(0.0, 0.15, 0.0), 0.12, 0.12, 0.04)),
  ]
  pot
    + fronds("#1f6b3c", 7, spread: 0.27, tip_height: 0.28)
    + fronds("#3f9e4f", 5, spread: 0.17, tip_height: 0.52)
}

fn fronds(color: Str, count: Size, spread: F64, tip_height: F64) -> List<Solid> {
  List.filled_by(count, index => {
    angle = tau * F64(index) / F64(count)
    (x, z) = (spread * angle.cos(), spread * angle.sin())
    solid(color, :leaf(at(0.0, 0.18, 0.0), at(x * 0.4, 0.44, z * 0.4), at(x, tip_height, z)))
  })
}

// Fills a square canvas with one load.
pub fn draw_icon(pen: Pen, load: Load) {
  size = F64(pen.canvas.width)
  meters = if load == :ferns { 0.66 } else { 0.5 }
  pen.set_transform(size / meters, 0, 0, size / meters, size * 0.5, size * 0.8)
  solids.draw(pen, [Part { origin: at(0.0, 0.0, 0.0), solids: model(load) }], 0.4, true)
}
