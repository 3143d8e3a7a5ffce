import test_tabs { BoundingBox, css }
import ./land { den_place }
import ../level { Level }
import ../river { Bank }
import ../test_helpers/twin { Twin, play_until }

with test_tabs

fn covers_any(box: BoundingBox, camera: Camera, places: [Vec]) -> Bool {
  places.map(place => camera.to_screen(place)).any(pixel => {
    box.x <= pixel.x <= box.x + box.width and box.y <= pixel.y <= box.y + box.height
  })
}

// All round the pool, and as far out as jostled ice is pressed into its sides.
fn edge_of_ice(pool: River) -> List<Vec> {
  shares = List.filled_by(81, i => F64(i) / 40.0 - 1.0)
  end = half_length + 12.0
  Bank.all.flat_map(bank => shares.flat_map(share => [
    vec(pool.shore(bank, share * end) + bank.side * 12.0, share * end),
    vec(share * pool.shore(:far, end), bank.side * end),
  ]))
}

test "the buttons are on the screen and off the ice, and the longest advice covers no den" {
  set_time_limit(180s)
  var twin = Twin(level: each(Level.first_thaw, Level.last_ice), width: 320, height: 400)
  play_until(edit twin, game => game.leaps == 2)
  (tab, pool) = (twin.tab, twin.game.river)
  expect tab.has_text(css(".advice"), "Land in the middle")
  tab.set_frame_rate(1)

  // The dock changes at 560 and at 880.
  for (width, height) in [
    (320, 480), (320, 568), (375, 553), (390, 844), (480, 400), (559, 700), (560, 660), (560, 700),
    (568, 320), (768, 1024), (800, 360), (879, 400), (880, 400), (1280, 720),
  ] {
    tab.resize(width, height)
    camera = Camera(vec(F64(width), F64(height)), pool)
    buttons = ["Take back", "Hurry", "Mute", "Pause"].map(name => tab.bounding_box(name))
    parts = buttons + [tab.bounding_box(css(".advice"))]
    den = [vec(36, 0), vec(0, 45), vec(0, -45), vec(-56, 0)].map(rim => den_place(pool) + rim)
    for i, part in parts {
      expect 0.0 <= part.x and part.x + part.width <= F64(width)
      expect 0.0 <= part.y and part.y + part.height <= F64(height)
      expect not parts[..i].any(other => other.overlaps(part))
      expect not covers_any(part, camera, edge_of_ice(pool) + den)
    }

    expect buttons[..2].all(button => min(button.width, button.height) >= 44.0)
  }
}
