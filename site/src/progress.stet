// The stars that the browser remembers.
import storage
import ./attempt { Attempt }
import ./level { Level }
import ./records { Records, stars_for }

live saved = storage.slot("records", Records {})
pub live records = @saved.value

pub fn record(level: Level, attempt: Attempt) {
  stars = stars_for(attempt, level)
  if stars > @records.best(level) { @saved.change(it => it.add(level, stars)) }
}
