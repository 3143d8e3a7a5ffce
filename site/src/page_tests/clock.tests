// The page's frames, which have to give the same game as the rules do.
import test_tabs { wait }
import ../test_helpers/pixels { color_at, is_fur }
import ../test_helpers/reading { leaps }
import ../test_helpers/twin { Twin, pass, play_until, press, release }

with test_tabs

test "after two minutes on the last river, the page still shows its twin's game" {
  set_time_limit(300s)
  var twin = Twin(level: :last_ice, width: 480, height: 400)

  // With a fresh autopilot every five seconds, one press comes in the very frame that she lands.
  for round in 0..24 {
    play_until(edit twin, game => game.time > F64(round) * 5.0)
    expect leaps(twin.tab) == "{twin.game.leaps} / 50"
    if twin.game.can_leap() { expect is_fur(color_at(twin, twin.game.place())) }
  }

  expect twin.game.leaps > 20
}

test "a long gap between frames counts as a short one" {
  var twin = Twin()
  press(edit twin)
  pass(edit twin, 12)
  release(edit twin)
  twin.tab.set_frame_rate(2)
  wait(10s)
  for _ in 0..20 { twin.game.advance(0.05) }
  expect twin.game.fox is :riding(_) and is_fur(color_at(twin, twin.game.place()))
}
