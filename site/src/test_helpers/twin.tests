// A page, and a game of the test's own that's given the same frames and the same presses. The tests
// compare what the page shows with what the twin says is so. The page also gets a frame that takes
// no time at each step of a test, which changes nothing, so the two agree however long they play.
import test_tabs { BrowserTab, css, open_blank_tab, wait }
import ./hands { choose }
import ../autopilot { Autopilot }
import ../forecast { forecast }
import ../game { Game, is_aimed_at_water, spot_of_fish }
import ../level { Level }
import ../plane { Vec, vec }

// `at_last_press` is the game as it was just before Space last went down.
pub data Twin { tab: BrowserTab, game: Game, at_last_press: Game, window: Vec }

pub fn Twin.new(
  level: Level = :first_thaw,
  width: Int = 820,
  height: Int = 772,
  has_touch: Bool = false,
  pixel_ratio: F64 = 1.0,
  frame_rate: Int = 20,
) -> Twin {
  tab = open_blank_tab()
  if has_touch { tab.add_touch_screen() }
  tab.resize(width, height, pixel_ratio: pixel_ratio)
  tab.set_frame_rate(frame_rate)
  tab.visit("/")

  // The game starts on a frame, so that its first step is as long as the rest.
  wait(Duration.from_ms(1000 / frame_rate))
  tab.click(css("#river-{level.number()}"))
  Twin {
    tab,
    game: level.start(),
    at_last_press: level.start(),
    window: vec(F64(width), F64(height)),
  }
}

pub fn pass(edit twin: Twin, frames: Int) {
  for _ in 0..frames { twin.game.advance(0.05) }
  wait(50ms * frames)
}

pub fn press(edit twin: Twin) {
  twin.tab.key_down("space")
  twin.at_last_press = twin.game
  twin.game.gather()
}

pub fn release(edit twin: Twin) {
  twin.tab.key_up("space")
  twin.game.release()
}

pub fn hold_for(edit twin: Twin, frames: Int) {
  press(edit twin)
  pass(edit twin, frames)
  release(edit twin)
}

// Lets the autopilot play, by pressing Space on the page, until the condition is met. That has to
// be before the game's time reaches the deadline.
pub fn play_until(edit twin: Twin, is_done: fn(Game) -> Bool, deadline: F64 = 120.0) {
  var pilot = Autopilot(), frames_owed = 0
  while not is_done(twin.game) {
    expect twin.game.time < deadline
    move = pilot.choose(twin.game, 0.05)
    if move != :wait { wait(50ms * replace(edit frames_owed, 0)) }
    if move is :press | :tap { press(edit twin) }
    if move is :release | :tap { release(edit twin) }
    twin.game.advance(0.05)
    frames_owed += 1
  }

  wait(50ms * frames_owed)
}

pub fn pass_until(edit twin: Twin, is_done: fn(Game) -> Bool) {
  var frames = 0
  while not is_done(twin.game) {
    expect frames < 1000
    twin.game.advance(0.05)
    frames += 1
  }

  wait(50ms * frames)
}

pub fn leap_at_water(edit twin: Twin) {
  press(edit twin)
  pass_until(edit twin, is_aimed_at_water)
  release(edit twin)
}

// She leaps at open water, and swims back to the bank.
pub fn swim(edit twin: Twin) {
  leap_at_water(edit twin)
  pass_until(edit twin, game => game.fox is :watching(_))
}

// She lands on the fish's floe, once a leap would leave her a piece that suits.
pub fn land_by_fish(edit twin: Twin, suits: fn(Int, Bool) -> Bool) {
  spot = spot_of_fish(twin.game)
  press(edit twin)
  pass_until(edit twin, game => {
    :ice(split) = forecast(game)?.landing else return false
    split.footing.floe == spot.floe and suits(split.capacity(), split.kept.covers(spot.point))
  })

  release(edit twin)
  pass_until(edit twin, game => game.fox is not :leaping(_))
}

// She's given a moment to settle on her piece.
pub fn fetch_fish(edit twin: Twin) {
  land_by_fish(edit twin, (kilos, has_fish) => kilos >= 10 and has_fish)
  pass(edit twin, 10)
}

// The twin goes back by being given its earlier game, so this only follows the page for one leap.
pub fn take_back(edit twin: Twin, is_from_dialog: Bool = false) {
  if is_from_dialog { choose(twin.tab, "Take back") } else { twin.tab.press("z") }
  twin.game = twin.at_last_press
}

// Two taps set a still river going, and leave her turning as she was.
pub fn set_going(edit twin: Twin) {
  for _ in 0..2 { hold_for(edit twin, 0) }
}
