// The figures along the top of the screen.
import icons { Icon }
import ./button { Button }
import ./family { Member, Whereabouts }
import ./game { max_swims }
import ./session
import ./sound
import ./stage

pub view Scoreboard() {
  // The game changes at every frame, but these seldom do.
  live members = stage.game.family.members
  live load = stage.game.load()
  live leaps = stage.game.leaps
  live warmth = max_swims - stage.game.swims

  <header class="scoreboard">
    <h1><small>"{session.level.number()}"</small> " {session.level.title}"</h1>
    <ul class="cubs" aria-label="Cubs">
      for i, member in @members key i { <CubChip member={member}/> }
    </ul>
    <dl>
      <div><dt>"Load"</dt><dd id="load">"{@load} kg"</dd></div>
      <div>
        <dt>"Leaps" <span class="wide-only">" / par"</span></dt>
        <dd id="leaps">"{@leaps}" <small>" / {session.level.par}"</small></dd>
      </div>
      <div>
        <dt>"Warmth"</dt>
        <dd>
          <span id="warmth" role="img" aria-label="{@warmth} of {max_swims}">
            for flame in 0..max_swims {
              <span class.spent={flame >= @warmth}><Icon name={icons.flame}/></span>
            }
          </span>
        </dd>
      </div>
    </dl>
    <div class="tools">
      <Button
        class="ghost icon"
        aria-label={if sound.is_muted { "Unmute" } else { "Mute" }}
        on.press={sound.toggle_mute()}
      >
        <Icon name={if sound.is_muted { icons.volume_x } else { icons.volume_2 }}/>
      </Button>
      <Button class="ghost icon" aria-label="Pause" on.press={session.pause()}>
        <Icon name={icons.pause}/>
      </Button>
    </div>
  </header>
}

view CubChip(member: Member) {
  <li class="cub-{member.whereabouts.name}">
    <Icon name={if member.whereabouts == :home { icons.house } else { icons.paw_print }}/>
    <span class="cub-name">{member.cub.title}</span>
    <span class="sr-only">" {describe(member.whereabouts)}"</span>
  </li>
}

table describe(whereabouts: Whereabouts) -> Str {
  :waiting => "is waiting"
  :carried => "is being carried"
  :home    => "is home"
}
