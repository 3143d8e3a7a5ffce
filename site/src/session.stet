// Which screen is showing and for which river, and how one screen leads to another.
import ./attempt { Stretch }
import ./controls
import ./level { Level }
import ./progress
import ./sound
import ./stage

pub type Phase = title | playing | paused | finished

pub var phase = Phase.title
pub var level = Level.first_thaw

pub live can_go_back = @phase != :title and stage.attempt.can_go_back()

// Nothing that was held down lasts past a change of screen, or a cut to another moment of play.
fn enter(next_phase: Phase) {
  @phase = next_phase
  controls.drop_all()
}

fn open(next_phase: Phase, next_level: Level) {
  @level = next_level
  stage.start(next_level)
  enter(next_phase)
}

pub fn play(chosen: Level) {
  sound.wake()
  open(:playing, chosen)
}

// The autopilot plays the first river behind the title.
pub fn show_title() { open(:title, :first_thaw) }

pub fn go_back(stretch: Stretch) {
  if not @can_go_back { return }
  stage.go_back(stretch)
  enter(:playing)
}

pub fn pause() {
  if @phase == :playing { enter(:paused) }
}

pub fn resume() {
  if @phase == :paused { enter(:playing) }
}

// A key that's let go in another window is never reported, so looking away pauses the game.
task pause_when_away {
  loop {
    await Window.wait_for(["blur"])
    pause()
  }
}

// The stars are saved at once, but the result waits a moment, so that it doesn't hide the reunion.
task finish {
  run while @phase == :playing and stage.ending is not none

  progress.record(@level, stage.attempt)
  await sleep(1.2s)
  enter(:finished)
}

task repeat_demo {
  run while @phase == :title and (stage.ending is not none or stage.game.time > 90.0)

  await sleep(3s)
  show_title()
}
