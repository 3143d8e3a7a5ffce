// The first screen: what the game is, and a river to choose.
import icons { Icon }
import ./level { Level, litter }
import ./progress
import ./records { Stars }
import ./session

pub view Title() {
  live suggested = progress.records.suggested_level()

  <section class="title">
    <h1>"Every Landing " <em>"Cracks It"</em></h1>
    <p>
      "The spring ice is breaking up, and a fox’s cubs are on the far bank. Each leap splits the floe that she lands on, so leave enough for the way home."
    </p>
    <button class="primary" autofocus on.click={session.play(@suggested)}>
      <Icon name={icons.play}/>"Play {@suggested.title}"
    </button>
    <p class="how">
      <span><b>"Hold"</b> " Space, a click or a touch to gather a jump."</span>
      <span><b>"Let go"</b> " to leap. " <b>"Tap"</b> " to turn the other way."</span>
    </p>
    <ol aria-label="Rivers">
      for level in Level.all { <li><LevelButton level={level}/></li> }
    </ol>
  </section>
}

view LevelButton(level: Level) {
  <button class="plain river" id="river-{level.number()}" on.click={session.play(level)}>
    <b>{level.title}</b>
    <small>{litter(level).size.with_noun("cub", "cubs")}</small>
    <StarRow earned={progress.records.best(level)}/>
  </button>
}

view StarRow(earned: Stars) {
  <span class="stars" role="img" aria-label="{earned} of 3 stars">
    for star in 0..3 {
      <span class.earned={star < earned}><Icon name={icons.star}/></span>
    }
  </span>
}
