// The stars that a game earns, and the best that have been earned on each river.
import json { Json }
import ./attempt { Attempt }
import ./level { Level }

pub type Stars = Int where 0 <= it <= 3

pub type Feat = all_home | dry | within_par

// Nothing counts unless every cub is home.
pub fn has_achieved(attempt: Attempt, level: Level, feat: Feat) -> Bool {
  game = attempt.game
  game.ending() == :all_home and match feat {
    :all_home => true
    :dry => game.swims == 0 and attempt.leaps_taken_back == 0
    :within_par => game.leaps <= level.par
  }
}

pub fn stars_for(attempt: Attempt, level: Level) -> Stars {
  spec is_dry = attempt.game.swims == 0 and attempt.leaps_taken_back == 0
  claim result
    == if attempt.game.ending() == :all_home {
      1 + Int(is_dry) + Int(attempt.game.leaps <= level.par)
    } else {
      0
    }

  Feat.all.count(feat => has_achieved(attempt, level, feat))
}

// The keys are the levels' names.
pub data Records { stars: Map<Text, Stars> = Map() }
pub Records is Json

pub fn Records.best(self, level: Level) -> Stars { @stars.get(level.name) else 0 }

pub fn Records.add(edit self, level: Level, stars: Stars) {
  claim @best(level) == max(stars, old @best(level))
  claim every other: Level { other == level or @best(other) == old @best(other) }

  if stars > @best(level) { @stars[level.name] = stars }
}

// The first river that hasn't been won, or else the first that has a star left to earn.
pub fn Records.suggested_level(self) -> Level {
  Level.all.first_where(level => @best(level) == 0)
    else Level.all.first_where(level => @best(level) < 3)
    else :first_thaw
}
