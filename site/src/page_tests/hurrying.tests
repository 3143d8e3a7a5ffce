// Hurry, on the page. Most of these play a game twice, with it and without, and compare pictures.
import test_tabs { wait }
import ../test_helpers/hands { look_away }
import ../test_helpers/pixels { picture, picture_after_waiting }
import ../test_helpers/reading { is_hurry_lit, leaps, river }
import ../test_helpers/twin {
  Twin, hold_for, leap_at_water, pass, pass_until, set_going, take_back,
}

with test_tabs

// Plays a game without Hurry and then with it. Both must leave the page with the same picture.
fn expect_same_with_hurry(play: fn(Bool) -> Twin) {
  pictures = [false, true].map(is_hurried => {
    twin = play(is_hurried)
    seen = picture(twin)
    twin.tab.close()
    seen
  })

  expect pictures[0] == pictures[1]
}

// With Hurry held, each of the page's frames should be three of the twin's steps.
fn pass_steps(edit twin: Twin, steps: Int, is_hurried: Bool) {
  for _ in 0..steps { twin.game.advance(0.05) }
  wait(50ms * if is_hurried { steps / 3 } else { steps })
}

test "the pictures that these tests compare tell one frame from the next" {
  set_time_limit(120s)
  expect picture_after_waiting(20) != picture_after_waiting(21)
}

test "two seconds of Hurry leave the ice and the fox where six seconds of waiting do" {
  set_time_limit(180s)
  rate = each(20, 60)
  expect_same_with_hurry(is_hurried => {
    var twin = Twin(level: :last_ice, width: 480, height: 400, frame_rate: rate)
    if is_hurried { twin.tab.key_down("f") }
    wait(if is_hurried { 2s } else { 6s })

    // A test's frames are a whole number of milliseconds apart.
    millis = 1000 / rate
    for _ in 0..6000 / millis { twin.game.advance(F64(millis) / 1000.0) }
    twin
  })
}

test "a jump and its flight take their usual time, and Hurry then goes on" {
  set_time_limit(120s)
  expect_same_with_hurry(is_hurried => {
    var twin = Twin(width: 480, height: 400)
    if is_hurried { twin.tab.key_down("f") }

    // After 1.25 seconds she's at full stretch, which is 240 units.
    hold_for(edit twin, 25)
    expect twin.game.fox is :leaping(leap) and (leap.to - leap.from).length().is_near(240.0, 15.0)
    pass_until(edit twin, game => game.fox is not :leaping(_))
    pass_steps(edit twin, 60, is_hurried)
    twin
  })
}

test "a press that waits for her to be ready slows the game in the very step that she is" {
  set_time_limit(120s)
  head_start = each(0..3)
  expect_same_with_hurry(is_hurried => {
    var twin = Twin(width: 480, height: 400)
    leap_at_water(edit twin)
    pass_until(edit twin, game => game.fox is :swimming(_))
    pass(edit twin, head_start)

    twin.tab.key_down("space")
    if is_hurried { twin.tab.key_down("f") }
    var steps = 0
    while not twin.game.can_leap() {
      twin.game.advance(0.05)
      steps += 1
    }

    wait(50ms * if is_hurried { steps.ceil_div(3) } else { steps })
    twin.game.gather()
    pass(edit twin, 12)
    twin
  })
}

test "one finger hurries while another jumps, and looking away ends it" {
  set_time_limit(120s)
  expect_same_with_hurry(is_hurried => {
    var twin = Twin(level: :last_ice, width: 320, height: 568, has_touch: true)
    tab = twin.tab
    if is_hurried { tab.finger_down("Hurry", 20, 20) }
    pass_steps(edit twin, 12, is_hurried)
    expect is_hurry_lit(tab) == is_hurried

    tab.finger_down(river(), 100, 300, finger: 2)
    twin.game.gather()
    pass(edit twin, 12)
    tab.finger_up(finger: 2)
    twin.game.release()
    pass_until(edit twin, game => game.fox is not :leaping(_))
    pass_steps(edit twin, 60, is_hurried)
    expect leaps(tab) == "1 / 50" and is_hurry_lit(tab) == is_hurried

    look_away(tab)
    expect not is_hurry_lit(tab)
    if is_hurried { tab.finger_up() }
    tab.click("Carry on")
    pass(edit twin, 20)
    expect not is_hurry_lit(tab)
    twin
  })
}

test "letting go, pausing, looking away, taking back or starting over ends Hurry" {
  set_time_limit(180s)
  cause = each("letting go", "pausing", "looking away", "taking back", "starting over")
  expected = picture_after_waiting(20)
  var twin = Twin(width: 480, height: 400)
  tab = twin.tab
  tab.key_down("f")
  match cause {
    "letting go" => tab.key_up("f")
    "pausing" => tab.press("escape")
    "looking away" => look_away(tab)
    "taking back" => {
      hold_for(edit twin, 12)
      take_back(edit twin)
      set_going(edit twin)
    }
    else => tab.press("r")
  }

  if cause is "pausing" | "looking away" { tab.click("Carry on") }
  if cause != "letting go" { tab.key_repeat("f") }
  pass(edit twin, 20)
  expect picture(twin) == expected
}

test "Hurry sets a river going that was standing still, and hurries it" {
  set_time_limit(120s)
  expected = picture_after_waiting(30)
  var twin = Twin(width: 480, height: 400)
  hold_for(edit twin, 12)
  take_back(edit twin)
  wait(1s)
  twin.tab.key_down("f")
  pass_steps(edit twin, 30, true)
  expect picture(twin) == expected
}

test "Hurry's button is lit until whatever holds it lets go, wherever that is" {
  set_time_limit(120s)
  tab = Twin(width: 480, height: 400, has_touch: true).tab
  tab.point_at("Hurry", 20, 20)
  tab.pointer_down()
  tab.point_at(river(), 200, 200)
  expect is_hurry_lit(tab)
  tab.pointer_up()
  expect not is_hurry_lit(tab)

  tab.focus("Hurry")
  tab.key_down("enter")
  expect is_hurry_lit(tab)
  tab.key_up("enter")
  expect not is_hurry_lit(tab)

  // Two can hold it at once.
  tab.finger_down("Hurry", 20, 20)
  tab.key_down("f")
  tab.key_up("f")
  tab.finger_move(river(), 200, 200)
  expect is_hurry_lit(tab)
  tab.key_down("f")
  tab.cancel_touch()
  expect is_hurry_lit(tab)
  tab.key_up("f")
  expect not is_hurry_lit(tab) and leaps(tab) == "0 / 8"
}
