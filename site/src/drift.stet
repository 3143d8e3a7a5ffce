// How the current carries the floes, and how they jostle each other and the banks.
import ./floe { Floe, Motion }
import ./plane { Vec, direction, distance, vec }
import ./river { Bank, River, half_length }

// Bumps stay steady as long as no step is longer than this many seconds.
pub const longest_step = 0.05

// How quickly a floe takes on the water's speed and spin.
const drag = 1.1

// Floes that overlap are pushed apart as if by a damped spring.
const stiffness = 90.0
const damping = 5.0

// Moves every floe on by `seconds`. The floe at index `steady` shoves the others, but keeps its own
// speed and spin.
pub fn drift(edit floes: List<Floe>, river: River, time: F64, seconds: F64, steady: Int?) {
  claim floes.size == old floes.size
  claim every i, floe in floes { identical(floe.shape, (old floes)[i].shape) }

  pushes = pushes_on(floes, river, time)
  for i, edit floe in floes {
    if i != steady {
      floe.motion.velocity += pushes[i].acceleration * seconds
      floe.motion.spin += pushes[i].twist * seconds
    }

    floe.motion = floe.motion.after(seconds)
  }
}

// A floe as it lies on the river during one step, with all that's pushing it.
data Body {
  motion: Motion,
  corners: List<Vec>,
  radius: F64,
  mass: F64,
  acceleration: Vec = vec(0, 0),
  twist: F64 = 0.0,
}

fn body_of(floe: Floe) -> Body {
  turn = direction(floe.motion.angle)
  Body {
    motion: floe.motion,
    corners: floe.hull.map(corner => floe.motion.position + corner.rotate(turn)),
    radius: floe.radius,
    mass: F64(floe.shape.area),
  }
}

fn pushes_on(floes: [Floe], river: River, time: F64) -> List<Body> {
  var bodies = floes.map(body_of)
  for edit body in bodies {
    body.follow_current(river, time)
    body.keep_in_pool(river)
  }

  for i in 0..bodies.size {
    for j in 0..i {
      contact = contact_between(bodies[i], bodies[j]) else continue
      force = force_at(contact, bodies[i], bodies[j])
      bodies[i].push(contact.place, -force)
      bodies[j].push(contact.place, force)
    }
  }

  bodies
}

fn Body.push(edit self, place: Vec, force: Vec) {
  @acceleration += force / @mass
  @twist += (place - @motion.position).cross(force) / (@mass * @radius * @radius)
}

fn Body.follow_current(edit self, river: River, time: F64) {
  here = @motion.position
  flow = river.flow(here, time)
  swirl =
    (river.flow(here + vec(1, 0), time) - flow).y - (river.flow(here + vec(0, 1), time) - flow).x
  @acceleration += (flow - @motion.velocity) * drag
  @twist += (swirl / 2.0 - @motion.spin) * drag
}

fn Body.keep_in_pool(edit self, river: River) {
  for bank in Bank.all {
    corner = @corners.max_by(it => river.inland(bank, it)) else continue
    @bump(Contact { place: corner, normal: vec(-bank.side, 0), depth: river.inland(bank, corner) })
  }

  for end in [-1.0, 1.0] {
    corner = @corners.max_by(it => it.y * end) else continue
    @bump(Contact { place: corner, normal: vec(0, -end), depth: corner.y * end - half_length })
  }
}

// Bumps against something that doesn't give.
fn Body.bump(edit self, contact: Contact) {
  if contact.depth <= 0.0 { return }
  @push(contact.place, contact.spring(@motion.velocity_at(contact.place)) * @mass)
}

// A corner is `depth` inside something, and the way out is along `normal`.
data Contact { place: Vec, normal: Vec, depth: F64 }

// The spring only ever pushes, so floes never stick together.
fn Contact.spring(self, velocity: Vec) -> Vec {
  @normal * max(0.0, stiffness * min(@depth, 12.0) - damping * velocity.dot(@normal))
}

// The force on `b`. The same force pushes `a` the other way.
fn force_at(contact: Contact, a: Body, b: Body) -> Vec {
  closing = b.motion.velocity_at(contact.place) - a.motion.velocity_at(contact.place)
  contact.spring(closing) * (a.mass * b.mass / (a.mass + b.mass))
}

// The shortest way to part two hulls, pointing from `a` to `b`, or none if they don't touch.
fn contact_between(a: Body, b: Body) -> Contact? {
  if distance(a.motion.position, b.motion.position) > a.radius + b.radius { return none }
  into_a = try shallowest_entry(a.corners, b.corners)
  into_b = try shallowest_entry(b.corners, a.corners)
  if into_a.depth < into_b.depth { into_a } else { Contact { ..into_b, normal: -into_b.normal } }
}

// The side of `hull` that `corners` reach least far past, or none if they're all clear of a side.
fn shallowest_entry(hull: [Vec], corners: [Vec]) -> Contact? {
  var shallowest: Contact? = none
  for i, from in hull {
    normal = try (from - hull[(i + 1) % hull.size]).perpendicular().normalize()
    place = try corners.min_by(corner => corner.dot(normal))
    depth = (from - place).dot(normal)
    if depth <= 0.0 { return none }
    if depth < (shallowest?.depth else F64.infinity()) {
      shallowest = Contact { place, normal, depth }
    }
  }

  shallowest
}
