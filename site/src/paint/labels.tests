import test_tabs { BoundingBox }
import ../floe { slab }
import ../forecast { forecast }
import ../game { aiming_at, aiming_at_fish, spare_floe, spot_of_fish }
import ../level { Level }

test "the tag gives her piece's capacity, and not the whole floe's" {
  // The crack passes 2 units beside her, so she keeps 82 by 100, or 32 by 60.
  clipping = aiming_at(vec(0, 0), [slab(100, 100, vec(0, 30))])
  expect verdict(forecast(clipping) else panic("she isn't aiming")) == "bears 20 kg"
  halving = aiming_at(vec(0, 0), [slab(60, 60, vec(0, 0)), spare_floe()])
  expect verdict(forecast(halving) else panic("she isn't aiming")) == "only 4 kg"
}

test "floes are numbered, apart from scraps and the one that she's aiming at" {
  game = aiming_at(vec(0, 0), [
    slab(80, 80, vec(0, 0)), slab(50, 50, vec(0, -99)), slab(40, 50, vec(0, 99)), spare_floe(),
  ])
  camera = Camera(vec(800, 600), game.river)
  expect capacity_labels(camera, game, none).map(label => label.words) == ["16", "6", "25"]
  expect capacity_labels(camera, game, forecast(game)).map(label => label.place.y) == [-99.0, 250.0]
}

test "the floe that she rides has its number beside her, even while she aims at it" {
  var game = aiming_at(vec(0, 0), [slab(200, 200, vec(0, -80))])
  game.release()
  for _ in 0..20 { game.advance(0.05) }
  game.gather()
  for _ in 0..5 { game.advance(0.05) }
  expect forecast(game)?.landing is some(:ice(split)) and split.footing.floe == 0

  camera = Camera(each(vec(1280, 720), vec(320, 568)), game.river)
  label = capacity_labels(camera, game, forecast(game))[0]
  expect game.fox is :riding(perch) and perch.footing.floe == 0
  expect label.words == "{game.ice.floes[0].capacity()}"
  expect (label.place - game.place()).cross(direction(game.facing())).abs() > label.radius + 10.0
}

fn box_around(middle: Vec, size: Vec) -> BoundingBox {
  BoundingBox {
    x: middle.x - size.x / 2.0,
    y: middle.y - size.y / 2.0,
    width: size.x,
    height: size.y,
  }
}

test "on a phone, each cub's name is on the screen, below the scoreboard and off every cub" {
  game = each(Level.all).start()
  for (width, height) in [
    (320, 500), (320, 568), (375, 553), (390, 844), (480, 400), (568, 320), (667, 375), (800, 360),
  ] {
    camera = Camera(vec(F64(width), F64(height)), game.river)

    // The largest cub is 48 units long and 22 wide, hops by 5, and faces across the river.
    body = if camera.is_tall() { vec(22, 54) } else { vec(48, 32) }
    cubs = List.filled_by(game.family.members.size, i => {
      box_around(camera.to_screen(waiting_place(game, i)), body * camera.scale)
    })

    // A letter is under 7 pixels wide, and the scoreboard is 54 high.
    for i, member in game.family.members {
      name = box_around(name_place(camera, game, i), vec(7.0 * F64(member.cub.title.size), 22))
      expect name.y >= 54.0 and name.x >= 0.0 and name.x + name.width <= F64(width)
      expect not cubs.any(cub => cub.overlaps(name))
    }
  }
}

test "a floe's number keeps clear of the fish, and stays on its floe, on any screen" {
  game = each(Level.all).start()
  spot = spot_of_fish(game)
  (floe, fish) = (game.ice.floes[spot.floe], game.ice.place_of(spot))
  for size in [vec(320, 568), vec(568, 320), vec(800, 360), vec(1280, 720)] {
    camera = Camera(size, game.river)
    label = capacity_labels(camera, game, none)[spot.floe]
    expect label.words == "{floe.capacity()}"
    expect ((label.place - fish).length() - label.radius) * camera.scale > 4.0
    expect game.ice.footing_at(label.place)?.floe == spot.floe
  }
}

test "where she has had to leave the fish lying, her floe's number is on her other side" {
  var game = aiming_at_fish(6)
  game.release()
  for _ in 0..40 { game.advance(0.05) }
  label = capacity_labels(Camera(vec(320, 568), game.river), game, none)[0]
  middle = game.ice.floes[0].motion.position
  expect game.fox is :riding(perch) and perch.footing.floe == 0
  expect label.words == "6" and label.place != middle
  expect (label.place - middle).dot(game.ice.place_of(spot_of_fish(game)) - middle) <= 0.0
}
