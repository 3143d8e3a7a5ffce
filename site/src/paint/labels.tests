import ../floe { slab }
import ../forecast { forecast }
import ../game { aiming_at, spare_floe }

test "the tag gives her piece's capacity, and not the whole floe's" {
  // The crack passes 2 units beside her, so she keeps 82 by 100, or 32 by 60.
  clipping = aiming_at(vec(0, 0), [slab(100, 100, vec(0, 30))])
  expect verdict(forecast(clipping) else panic("she isn't aiming")) == "bears 20 kg"
  halving = aiming_at(vec(0, 0), [slab(60, 60, vec(0, 0)), spare_floe()])
  expect verdict(forecast(halving) else panic("she isn't aiming")) == "only 4 kg"
}

test "floes are numbered, apart from scraps and the one that she's aiming at" {
  game = aiming_at(vec(0, 0), [
    slab(80, 80, vec(0, 0)), slab(50, 50, vec(0, -99)), slab(40, 50, vec(0, 99)), spare_floe(),
  ])
  expect capacity_labels(game, none).map(label => label.words) == ["16", "6", "25"]
  expect capacity_labels(game, forecast(game)).map(label => label.place.y) == [-99.0, 250.0]
}
