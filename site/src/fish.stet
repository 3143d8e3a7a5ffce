// The river's one fish: where it starts, and how it keeps its place when the ice cracks.
import ./fracture { to_point }
import ./ice { Ice, Spot }

pub const fish_kilos = 1

// On the ice it lies at one spot, so it drifts and turns with that floe.
pub type Fish = on_ice(Spot) | carried | at_den

pub fn Fish.lies_on(self, floe: Size) -> Bool { self is :on_ice(spot) and spot.floe == floe }

// It starts on the smallest floe that bears this much.
const least_starting_kilos = 12

// Halfway from that floe's middle to its furthest corner, which leaves most room for its number.
pub fn starting_spot(ice: Ice) -> Spot {
  claim ice.is_under(result) and ice.floes[result.floe].bears(12)
  claim every floe in ice.floes {
    if floe.bears(12) { ice.floes[result.floe].shape.area <= floe.shape.area }
  }

  index = List
      .filled_by(ice.floes.size, i => i)
      .filter(i => ice.floes[i].bears(least_starting_kilos))
      .min_by(i => ice.floes[i].shape.area)
    else panic("no floe is large enough for the fish")
  floe = ice.floes[index]
  corner = floe.hull.max_by(it => it.length()) else panic("a floe has corners")
  spot = Spot { floe: index, point: to_point(floe.center + corner / 2.0) }
  if not ice.is_under(spot) { panic("the fish would start in the water") }
  spot
}

// Where it is once a floe has been split. Both pieces keep the frame of the whole, so its point is
// the same. If that's no longer on its floe, it's on the piece that broke off, which went last.
pub fn Fish.after_split(self, ice: Ice) -> Fish {
  if self is :on_ice(spot) and not ice.is_under(spot) {
    :on_ice(Spot { ..spot, floe: ice.floes.size - 1 })
  } else {
    self
  }
}
