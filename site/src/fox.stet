// What the fox can be doing, and how quickly she does it.
import ./ice { Spot }
import ./plane { Vec, angle_of, distance, vec }
import ./river { Bank }

// A hold that's shorter than this many seconds is a tap, which turns her the other way.
pub const tap_seconds = 0.2

pub const longest_leap = 240.0
pub const seconds_to_full_stretch = 1.25

// Letting go when the leap would be shorter than this calls it off.
pub const shortest_leap = longest_leap * tap_seconds / seconds_to_full_stretch

// These are in radians a second. She turns more slowly in a crouch, which helps her to aim.
pub const turning_speed = 0.85
pub const crouched_turning_speed = 0.25

pub const trotting_speed = 190.0
pub const swimming_speed = 210.0

pub type Fox =
  | watching(Lookout)
  | trotting(Journey)
  | riding(Perch)
  | leaping(Leap)
  | swimming(Journey)

// The bank that she's on, or that she's swimming for.
pub spec fn Fox.bank(self) -> Bank? {
  match self {
    :watching(lookout) => lookout.bank
    :trotting(journey) | :swimming(journey) => journey.bank
    :riding(_) | :leaping(_) => none
  }
}

// On a bank, her gaze sweeps to and fro across the river as `phase` changes.
pub data Lookout { bank: Bank, place: Vec, phase: F64 = 0.0 }

pub fn Lookout.facing(self) -> F64 { angle_of(vec(-@bank.side, 0)) + 1.1 * @phase.sin() }

pub data Journey { bank: Bank, place: Vec, goal: Vec }

// On a floe, she faces `outward` from its middle, and walks in from the crack to her `stance`. Both
// are in the floe's own frame.
pub data Perch { footing: Spot, outward: F64, stance: Vec, spin: F64 = 0.0 }

// `footing` is the ice that she's aiming for, if there is any.
pub data Leap { from: Vec, to: Vec, footing: Spot?, duration: F64, elapsed: F64 = 0.0 }

pub fn Leap.progress(self) -> F64 { min(@elapsed / @duration, 1.0) }

// Her reach grows while the button is held, then shrinks back to nothing, and so on.
pub fn reach_after(held_seconds: F64) -> F64 {
  longest_leap * (1.0 - ((held_seconds / seconds_to_full_stretch).floor_mod(2.0) - 1.0).abs())
}

pub fn flight_seconds(from: Vec, to: Vec) -> F64 { 0.28 + distance(from, to) / 800.0 }

expect [0.0, 0.625, 1.25, 1.875, 2.5, 3.75].map(reach_after)
  == [0.0, 120.0, 240.0, 120.0, 0.0, 240.0]
