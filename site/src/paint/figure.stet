// The model of an employee. A head is drawn apart from its body, since a crowd has far fewer kinds
// of each than it has pairs of them.
import browser
import math { tau }
import /site/src/rules/employee { Employee }
import /site/src/rules/scatter { scatter }
import /site/src/rules/seating { Seat }
import /site/src/rules/spin { Angle }
import ./glaze
import ./props
import ./sheet { Pen }
import ./solids { Part, Solid, at, solid }

const tile_meters = 2.0
const smallest_outlined = 36.0

pub const skins: List<Text> = ["#f7d7bd", "#e2ac80", "#b97b50", "#83533a"]
pub const hair_colors: List<Text> = ["#2e2630", "#74432a", "#d9a441", "#c9c9cf"]

pub type Haircut = short | bun | bob

pub data Head { skin: Int, hair: Int, haircut: Haircut }

pub fn head_of(seat: Seat) -> Head {
  Head {
    skin: scatter(seat, 2, skins.size),
    hair: scatter(seat, 3, hair_colors.size),
    haircut: Haircut.all[scatter(seat, 4, Haircut.all.size)],
  }
}

// These two draw in a square of this size, whose top left corner is at the pen's origin.
pub fn draw_body(pen: Pen, size: F64, person: Employee, now: Int) {
  claim before draw(_, _, parts, angle) {
    angle == person.facing(now) and identical(parts, body(person, now))
  }

  draw(pen, size, body(person, now), person.facing(now))
}

pub fn draw_head(pen: Pen, size: F64, head: Head, facing: Angle) {
  draw(pen, size, [face(head), hair(head)], facing)
}

// The last four parts are the left sleeve, the left load, the right sleeve and the right load.
fn body(person: Employee, now: Int) -> List<Part> {
  claim result.size >= 4
  claim is_to_scale(spread(result, -1.0), person.reach(now))
  claim is_to_scale(spread(result, 1.0), person.reach(now))

  facing = person.facing(now)
  shirt = glaze.fired(spin.degrees(facing), darker_by: 0.17).css()
  (reach, held) = (person.reach(now), props.model(person.load))
  [casters(facing)]
    + chair()
    + trunk(shirt)
    + arm(-1.0, reach, shirt, held)
    + arm(1.0, reach, shirt, held)
}

// How far out to one side a load is drawn, in meters.
spec fn spread(parts: [Part], side: F64) -> F64 {
  require parts.size >= 4

  if side < 0.0 { -parts[parts.size - 3].origin.x } else { parts[parts.size - 1].origin.x }
}

// Arms are drawn a little short, to fit the tile: a reach of 14 to 80 cm comes out as 14 to 66.
spec fn is_to_scale(meters: F64, reach: F64) -> Bool {
  meters.abs() <= 5.0 and (meters - (0.14 + 0.52 * (reach - 14.0) / 66.0)).abs() <= 1e-9
}

pub proof fn a_faster_chair_is_drawn_with_its_hands_nearer(person: Employee, a: Int, b: Int) {
  require person.speed(a) > person.speed(b)
  claim spread(body(person, a), -1.0) < spread(body(person, b), -1.0)
  claim spread(body(person, a), 1.0) < spread(body(person, b), 1.0)

  spin.arms_set_the_speed(person.load, person.phase(a), person.phase(b))
  (near, far) = (person.reach(a), person.reach(b))
  scale_keeps_order(spread(body(person, a), -1.0), near, spread(body(person, b), -1.0), far)

  // The same goes for the other arm.
  scale_keeps_order(spread(body(person, a), 1.0), near, spread(body(person, b), 1.0), far)
}

proof fn scale_keeps_order(near_meters: F64, near: F64, far_meters: F64, far: F64) {
  require 0.0 <= near <= 500.0 and 0.0 <= far <= 500.0 and far - near >= 0.001
  require is_to_scale(near_meters, near) and is_to_scale(far_meters, far)
  claim near_meters < far_meters
}

fn draw(pen: Pen, size: F64, take parts: List<Part>, facing: Angle) {
  pen.save()
  pen.translate(size * 0.5, size * 0.86)
  pen.scale(size / tile_meters, size / tile_meters)
  solids.draw(pen, parts, spin.degrees(facing).to_radians(), size >= smallest_outlined)
  pen.restore()
}

// The base is turned back by as much as the chair has turned, so that it stands still.
fn casters(facing: Angle) -> Part {
  var wheels = List<Solid>(), spokes = List<solids.Spot>()
  for leg in 0..5 {
    angle = tau * (F64(leg) + 0.75) / 5.0 + spin.degrees(facing).to_radians()
    (x, z) = (0.33 * angle.cos(), 0.33 * angle.sin())
    wheels.push(solid("#3b3b47", :ball(at(x, 0.02, z), 0.045)))
    spokes += [at(0.0, 0.13, 0.0), at(x, 0.08, z)]
  }

  spokes += [at(0.0, 0.13, 0.0), at(0.0, 0.42, 0.0)]
  Part { origin: at(0.0, 0.0, 0.0), solids: wheels + [solid("#a9adb8", :rod(spokes, 0.03))] }
}

fn chair() -> List<Part> {
  [
    Part {
      origin: at(0.0, 0.01, 0.0),
      solids: [solid("#565b6e", :drum(at(0.0, 0.37, 0.02), 0.26, 0.27, 0.08))],
    },
    Part {
      origin: at(0.0, 0.7, -0.24),
      solids: [
        solid("#a9adb8", :rod([at(0.0, -0.27, 0.0), at(0.0, -0.1, 0.0)], 0.028)),
        solid("#565b6e", :block(at(0.0, -0.12, 0.0), at(0.4, 0.34, 0.07))),
      ],
    },
  ]
}

fn trunk(shirt: Str) -> List<Part> {
  torso = Part {
    origin: at(0.0, 0.7, 0.0),
    solids: [
      solid(shirt, :rod([at(0.0, -0.08, 0.0), at(0.0, 0.14, 0.0)], 0.185)),
      solid("#fffdf5", :patch([at(-0.08, 0.32, 0.11), at(0.08, 0.32, 0.11), at(0.0, 0.12, 0.175)])),
      solid("#b23a2e", :patch([
        at(0.0, 0.27, 0.14), at(0.04, 0.05, 0.18), at(0.0, -0.01, 0.18), at(-0.04, 0.05, 0.18),
      ])),
    ],
  }

  [torso, leg(-0.095), leg(0.095)]
}

fn leg(x: F64) -> Part {
  Part {
    origin: at(x, 0.25, 0.3),
    solids: [
      solid("#6b4630", :rod([at(0.0, -0.03, 0.07), at(0.0, -0.02, 0.17)], 0.056)),
      solid(
        "#3f4660",
        :rod([at(0.0, 0.27, -0.17), at(0.0, 0.28, 0.04), at(0.0, 0.05, 0.07)], 0.075),
      ),
    ],
  }
}

fn arm(side: F64, reach: F64, shirt: Str, take held: List<Solid>) -> List<Part> {
  proved require (side == -1.0 or side == 1.0) and 0.0 <= reach <= 500.0
  claim result.size == 2
    and is_to_scale(if side < 0.0 { -result[1].origin.x } else { result[1].origin.x }, reach)

  // This is 1 when the arm is straight out, and 0 when the load is hugged to the chest.
  stretch = (reach - F64(spin.shortest_reach)) / F64(spin.longest_reach - spin.shortest_reach)
  shoulder = at(side * 0.16, 0.88, 0.0)
  elbow = at(side * (0.1 + 0.15 * stretch), -0.2 + 0.17 * stretch, 0.06 * (1.0 - stretch))
  hand = at(side * (-0.02 + 0.52 * stretch), -0.24 + 0.22 * stretch, 0.25 * (1.0 - stretch))
  palm = at(shoulder.x + hand.x, shoulder.y + hand.y + 0.06, hand.z)

  // The sleeve is placed level with the torso, so that only the turn decides which is in front.
  lift = shoulder.y - 0.7
  joints = [at(0.0, 0.0, 0.0), elbow, hand].map(joint => at(joint.x, joint.y + lift, joint.z))
  cuff = solid("#fffdf5", :ball(joints[2], 0.062))
  [
    Part {
      origin: at(shoulder.x, 0.7, hand.z / 2.0),
      solids: [solid(shirt, :rod(joints, 0.055)), cuff],
    },
    Part { origin: palm, solids: held },
  ]
}

fn face(head: Head) -> Part {
  Part {
    origin: at(0.0, 1.17, 0.0),
    solids: [
      solid(skins[head.skin], :ball(at(0.0, 0.0, 0.01), 0.175)),
      solid("#262230", :dot(at(-0.062, 0.065, 0.155), 0.018)),
      solid("#262230", :dot(at(0.062, 0.065, 0.155), 0.018)),
      solid("#262230", :patch([
        at(-0.045, -0.012, 0.15), at(0.045, -0.012, 0.15), at(0.045, -0.028, 0.15),
        at(-0.045, -0.028, 0.15),
      ])),
      solid(
        hair_colors[head.hair],
        :rod([at(-0.07, 0.135, -0.03), at(0.0, 0.165, 0.06), at(0.07, 0.135, -0.03)], 0.068),
      ),
    ],
  }
}

fn hair(head: Head) -> Part {
  color = hair_colors[head.hair]
  crown = solid(color, :ball(at(0.0, 0.025, 0.0), 0.172))
  Part {
    origin: at(0.0, 1.17, -0.03),
    solids: match head.haircut {
      :short => [crown]
      :bun => [solid(color, :ball(at(0.0, 0.23, -0.07), 0.08)), crown]
      :bob => [solid(color, :ball(at(0.0, 0.01, -0.01), 0.215))]
    },
  }
}
