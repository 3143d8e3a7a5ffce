// What fits where, on screens of many sizes.
import test_tabs { BoundingBox, css, wait }
import ../level { Level }
import ../paint/camera { Camera }
import ../paint/land { den_place }
import ../plane { Vec, vec }
import ../river { Bank, River, half_length }
import ../test_helpers/twin { Twin, hold_for, pass, play_until }

with test_tabs

test "the scoreboard fits a small phone" {
  tab = Twin(level: :last_ice, width: 360, height: 640).tab
  expect not tab.overflows_horizontally(css(".scoreboard"))
}

test "the Pause button is on the screen of a phone that's 320 pixels wide" {
  pause = Twin(level: :last_ice, width: 320, height: 568).tab.bounding_box("Pause")
  expect pause.x + pause.width <= 320.0
}

test "the whole scoreboard shows at every width, with five cubs and long figures" {
  set_time_limit(180s)
  var twin = Twin(level: :last_ice, width: 320, height: 400)

  // After this wait, the autopilot goes for a heavy cub early.
  pass(edit twin, 10)
  play_until(edit twin, game => game.leaps >= 10 and game.load() >= 10)
  tab = twin.tab
  tab.set_frame_rate(1)

  // The layout changes at 760 and at 1050, and has the least room from just there.
  for width in [320, 330, 344, 360, 375, 390, 412, 568, 759, 760, 1049, 1050] {
    tab.resize(width, 400)
    bar = tab.bounding_box(css(".scoreboard"))
    parts = tab.bounding_boxes(css(".cubs li, .scoreboard dl > div, .tools button"))
    expect parts.size == 10
    for i, part in parts {
      expect 0.0 <= part.x and part.x + part.width <= F64(width)
      expect 0.0 <= part.y and part.y + part.height <= bar.height
      expect not parts[..i].any(other => other.overlaps(part))
    }
  }
}

fn covers_any(box: BoundingBox, camera: Camera, places: [Vec]) -> Bool {
  places.map(place => camera.to_screen(place)).any(pixel => {
    box.x <= pixel.x <= box.x + box.width and box.y <= pixel.y <= box.y + box.height
  })
}

// All round the pool, and as far out as jostled ice is pressed into its sides.
fn edge_of_ice(pool: River) -> List<Vec> {
  shares = List.filled_by(81, i => F64(i) / 40.0 - 1.0)
  end = half_length + 12.0
  Bank.all.flat_map(bank => shares.flat_map(share => [
    vec(pool.shore(bank, share * end) + bank.side * 12.0, share * end),
    vec(share * pool.shore(:far, end), bank.side * end),
  ]))
}

test "the buttons are on the screen and off the ice, and the longest advice covers no den" {
  set_time_limit(180s)
  var twin = Twin(level: each(Level.first_thaw, Level.last_ice), width: 320, height: 400)
  play_until(edit twin, game => game.leaps == 2)
  (tab, pool) = (twin.tab, twin.game.river)
  expect tab.has_text(css(".advice"), "Land in the middle")
  tab.set_frame_rate(1)

  // The dock changes at 560 and at 880.
  for (width, height) in [
    (320, 480), (320, 568), (375, 553), (390, 844), (480, 400), (559, 700), (560, 660), (560, 700),
    (568, 320), (768, 1024), (800, 360), (879, 400), (880, 400), (1280, 720),
  ] {
    tab.resize(width, height)
    camera = Camera(vec(F64(width), F64(height)), pool)
    buttons = ["Take back", "Hurry", "Mute", "Pause"].map(name => tab.bounding_box(name))
    parts = buttons + [tab.bounding_box(css(".advice"))]
    den = [vec(36, 0), vec(0, 45), vec(0, -45), vec(-56, 0)].map(rim => den_place(pool) + rim)
    for i, part in parts {
      expect 0.0 <= part.x and part.x + part.width <= F64(width)
      expect 0.0 <= part.y and part.y + part.height <= F64(height)
      expect not parts[..i].any(other => other.overlaps(part))
      expect not covers_any(part, camera, edge_of_ice(pool) + den)
    }

    expect buttons[..2].all(button => min(button.width, button.height) >= 44.0)
  }
}

test "all five choices, both keys and the fish show in the pause dialog, without scrolling" {
  var twin = Twin(width: 480, height: 400)
  hold_for(edit twin, 12)
  tab = twin.tab
  tab.click("Pause")
  expect tab.has_text(css("dialog p"), "has to bear her and any cub or fish that she carries.")
  tab.set_frame_rate(1)
  wait(1s)
  for (width, height) in [
    (320, 568), (375, 553), (420, 560), (568, 320), (800, 360), (900, 560), (420, 600), (900, 600),
  ] {
    tab.resize(width, height)
    panel = tab.bounding_box(css("dialog"))
    parts = tab.bounding_boxes(css("dialog h2, dialog li, dialog dt, dialog button"))
    expect parts.size == 15 and tab.has_text(css(".legend"), "Bring the fish home")

    // Its padding of at least 14 pixels has to show too, or it would scroll.
    for part in parts {
      expect panel.x <= part.x and part.x + part.width <= panel.x + panel.width
      expect panel.y <= part.y and part.y + part.height + 14.0 <= panel.y + panel.height
    }
  }
}
