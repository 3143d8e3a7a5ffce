// What would come of letting go now. The page shows this while she gathers a jump.
import ./floe { area_per_kilo, capacity_of }
import ./fox { Leap }
import ./game { Game }
import ./ice { Spot }
import ./outline { Crack, Outline }
import ./plane { Vec }
import ./river { Bank }

pub type Landing = water | bank(Bank) | ice(Split)

// `kept` is the piece that she'd be on, and `shed` is the other.
pub data Split { footing: Spot, crack: Crack, kept: Outline, shed: Outline }

pub fn Split.capacity(self) -> Int { capacity_of(@kept.area) }

// `mark` is the spot that she's aiming at, where it is now.
pub data Forecast { mark: Vec, landing: Landing, is_safe: Bool }

pub fn forecast(game: Game) -> Forecast? {
  claim (result is none) == (game.planned_leap() is none)
  claim if result is some(it) and game.planned_leap() is some(leap) {
    match it.landing {
      :water => not it.is_safe

      // `Game.advance` claims that such a leap ends on that bank.
      :bank(bank) => it.is_safe and leap.footing is none and game.river.bank_at(leap.to) == bank
      :ice(split) => leap.footing == split.footing
        and split.kept.covers(split.footing.point)
        and split.kept.area + split.shed.area == game.ice.floes[split.footing.floe].shape.area
        and it.is_safe == (split.kept.area >= game.load() * area_per_kilo)
    }
  }

  leap = try game.planned_leap()
  if split_by(game, leap) is some(split) {
    is_safe = split.capacity() >= game.load()
    Forecast { mark: game.ice.place_of(split.footing), landing: :ice(split), is_safe }
  } else if leap.footing is none and game.river.bank_at(leap.to) is some(bank) {
    Forecast { mark: leap.to, landing: :bank(bank), is_safe: true }
  } else {
    Forecast { mark: leap.to, landing: :water, is_safe: false }
  }
}

fn split_by(game: Game, leap: Leap) -> Split? {
  footing = try leap.footing
  crack = try game.ice.crack_from(leap.from, footing, after: leap.duration)
  (kept, shed) = game.ice.floes[footing.floe].shape.split_under(crack, footing.point)
  Split { footing, crack, kept, shed }
}
