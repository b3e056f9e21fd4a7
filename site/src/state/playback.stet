// Plays the story of the tangle, a step at a time.
import ../rules/story
import ./settlement
import ./trips

pub live steps = story.tell(trips.debts, trips.lines, settlement.plan.payments)
pub live last = @steps.size - 1

// This is none at the ending, however long the story is.
var chosen: Int? = none

pub live at = min(@chosen else @last, @last)
pub live is_finished = @chosen is none

pub fn go_to(step: Int) {
  play.stop()
  show(step)
}

pub fn skip_to_end() {
  play.stop()
  @chosen = none
}

fn show(step: Int) {
  @chosen = if step < @last { max(step, 0) } else { none }
}

pub action play() {
  restart if running

  if @is_finished { show(0) }
  while not @is_finished {
    await sleep(time_to_read(@at))
    show(@at + 1)
  }
}

// The story speeds up once its first few moves have shown how it works.
table time_to_read(step: Int) -> Duration {
  0      => 1200ms
  1..=3  => 2400ms
  4..=24 => 1400ms
  else   => 500ms
}

// A step of the old story means nothing in a new one.
task follow_changes {
  restart on trips.debts, trips.lines

  skip_to_end()
}
