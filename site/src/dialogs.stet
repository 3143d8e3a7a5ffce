// What covers the river when the game is paused, and when it's over.
import browser
import icons { Icon }
import widgets/dialog
import widgets/shortcuts
import ./attempt { Attempt, Stretch }
import ./button { Button }
import ./fish { fish_kilos }
import ./game { Ending, Game }
import ./keys
import ./level { Level }
import ./pointer
import ./records { Feat, has_achieved }
import ./session
import ./stage

pub view PauseDialog() {
  <Panel aria-label="Paused" on.close={session.resume()}>
    <h2>"Paused"</h2>
    <p>
      "A floe’s number is the kilograms that it bears. After the crack, her piece has to bear her and any cub or fish that she carries."
    </p>
    <ul class="legend">
      <li><span class="swatch sound"></span>"White ice bears twice her load."</li>
      <li><span class="swatch fragile"></span>"Blue ice won’t hold if it’s halved."</li>
      <li><span class="swatch thin"></span>"Dark ice won’t hold at all."</li>
      <li><Icon name={icons.fish}/>"Bring the fish home, if you like. It’s {fish_kilos} kg."</li>
    </ul>
    <shortcuts.Sheet class="keys" commands={keys.commands}/>
    <Choices choices={pause_choices()}/>
  </Panel>
}

pub view EndDialog(ending: Ending) {
  live is_won = ending == :all_home

  <Panel
    role="alertdialog"
    aria-label="Result"
    // Unlike on.close, this hears Escape alone. It mustn't discard a loss, which can be taken back.
    on.cancel={if @is_won { session.show_title() }}
  >
    <h2>{headline(ending)}</h2>
    <p id="summary">{summary(ending, stage.attempt)}</p>
    if @is_won {
      <ul class="feats">
        for feat in Feat.all { <FeatRow feat={feat}/> }
      </ul>
    }
    <Choices choices={if @is_won { win_choices() } else { loss_choices() }}/>
  </Panel>
}

// Escape sends `on.close`, and so does a click or a tap outside.
view Panel(on.close, children: view(), ...dialog) {
  live outside = pointer.presses(on.up: if value.is_tap { on.close() })

  <dialog.Dialog
    ...
    class="panel"
    on.close={on.close()}
    // A keydown never leaves a dialog, so the page wouldn't hear it.
    on.keydown={keys.key_down(event)}
    on.mount={
      @outside.follow(element, area: :backdrop)
      pointer.let_fingers_scroll(element)
    }
  >
    children()
  </dialog.Dialog>
}

type Deed = resume | go_back(Stretch) | play(Level) | show_title

data Choice { key label: Text, deed: Deed }

// The first choice is the one that's highlighted, and has the focus.
view Choices(choices: [Choice]) {
  <div class="choices">
    for i, choice in choices {
      is_suggested = i == 0
      <Button
        class.primary={is_suggested}
        autofocus={is_suggested}
        on.press={carry_out(choice.deed)}
      >
        {choice.label}
      </Button>
    }
  </div>
}

fn carry_out(deed: Deed) {
  match deed {
    :resume => session.resume()
    :go_back(stretch) => session.go_back(stretch)
    :play(level) => session.play(level)
    :show_title => session.show_title()
  }
}

fn pause_choices() -> List<Choice> {
  [Choice { label: "Carry on", deed: :resume }] + ways_back() + ways_out("Start over")
}

fn loss_choices() -> List<Choice> { ways_back() + ways_out("Try again") }

fn win_choices() -> List<Choice> {
  next = session.level.next() else return ways_out("Play again")
  [Choice { label: "On to {next.title}", deed: :play(next) }] + ways_out("Play again")
}

fn ways_back() -> List<Choice> {
  if not session.can_go_back { return [] }
  [
    Choice { label: "Take back", deed: :go_back(:leap) },
    Choice { label: "Back to the den", deed: :go_back(:trip) },
  ]
}

// Each dialog has its own words for starting this river afresh.
fn ways_out(afresh: Str) -> List<Choice> {
  [
    Choice { label: afresh, deed: :play(session.level) },
    Choice { label: "All rivers", deed: :show_title },
  ]
}

table headline(ending: Ending) -> Str {
  :all_home       => "Safe in the den"
  :too_cold       => "Too cold to go on"
  :too_little_ice => "The ice has run out"
}

fn summary(ending: Ending, attempt: Attempt) -> Text {
  outcome = outcome_of(ending, attempt.game)
  if attempt.leaps_taken_back == 0 { return outcome }
  "{outcome} {attempt.leaps_taken_back.with_noun("leap was", "leaps were")} taken back."
}

fn outcome_of(ending: Ending, game: Game) -> Text {
  cubs = "Cubs home: {game.family.home_count()} of {game.family.members.size}."
  match ending {
    :all_home => {
      supper = if game.fish == :at_den { " There's fish for supper." } else { "" }
      "It took {game.leaps} leaps and {game.swims.with_noun("swim", "swims")}.{supper}"
    }
    :too_cold => "{cubs} After {game.swims} swims she has to curl up and dry off. Wait for green before you let go."
    :too_little_ice => "{cubs} No floe is left that bears {game.family.heaviest_load_to_come()} kg. Try fetching the heaviest cub first."
  }
}

view FeatRow(feat: Feat) {
  live is_earned = has_achieved(stage.attempt, session.level, feat)

  <li class.earned={@is_earned}>
    <Icon name={icons.star}/>
    <span class="sr-only">
      if @is_earned { "Earned: " } else { "Missed: " }
    </span>
    match feat {
      :all_home => "Every cub home"
      :dry => "Dry paws"
      :within_par => "{session.level.par} leaps or fewer"
    }
  </li>
}
