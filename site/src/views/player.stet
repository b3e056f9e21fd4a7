// The caption and the controls for the story.
import icons { Icon }
import ../rules/captions
import ../state/playback
import ../state/settlement
import ../state/trips

pub view Player() {
  live step = playback.steps[playback.at]
  live caption = captions.describe(@step.move, trips.trip, settlement.plan)

  <div class="caption" role="status">
    <h2>{@caption.headline}</h2>
    <p>{@caption.detail}</p>
  </div>
  <div class="controls">
    <PlayButton/>
    <button
      class="ghost icon"
      aria-label="Previous step"
      disabled={playback.at == 0}
      on.click={playback.go_to(playback.at - 1)}
    >
      <Icon name={icons.chevron_left}/>
    </button>
    <Timeline/>
    <button
      class="ghost icon"
      aria-label="Next step"
      disabled={playback.is_finished}
      on.click={playback.go_to(playback.at + 1)}
    >
      <Icon name={icons.chevron_right}/>
    </button>
    <span class="arrow-count">{@step.arrows.size.with_noun("arrow", "arrows")}</span>
  </div>
}

view PlayButton() {
  <button
    id="play"
    class="primary"
    on.click={if playback.play.running { playback.go_to(playback.at) } else { playback.play() }}
  >
    if playback.play.running {
      <Icon name={icons.pause}/>"Pause"
    } else if playback.is_finished {
      <Icon name={icons.rotate_ccw}/>"Replay"
    } else {
      <Icon name={icons.play}/>"Play"
    }
  </button>
}

// A bar for each step shows how many arrows are left. An invisible slider lies over the bars.
view Timeline() {
  live most = max(playback.steps.map(step => step.arrows.size).max() else 0, 1)

  <div class="timeline">
    for at, step in playback.steps key at {
      <span
        class.reached={at <= playback.at}
        style.height="{step.arrows.size * 100 / @most}%"
      ></span>
    }
    <input
      type="range"
      aria-label="Step"
      min="0"
      max={playback.last}
      value={playback.at}
      on.input={playback.go_to(value)}
    />
  </div>
}
