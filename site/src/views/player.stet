// The controls that play the voyage, and the strip that shows a call's lifts.
import icons { Icon }
import ../state/timeline
import ../wording

pub view Player() {
  <div class="player">
    <button
      class="ghost icon"
      aria-label="Start of the voyage"
      data-tip="Start of the voyage"
      disabled={timeline.is_at_start}
      on.click={timeline.show(0, :arrival)}
    >
      <Icon name={icons.skip_back}/>
    </button>
    <button
      class="ghost icon"
      aria-label="Previous lift"
      data-tip="Previous lift"
      data-tip-keys="J"
      disabled={timeline.is_at_start}
      on.click={timeline.step_back()}
    >
      <Icon name={icons.chevron_left}/>
    </button>
    <button class="primary play" on.click={timeline.play_or_pause()}>
      if timeline.is_playing {
        <Icon name={icons.pause}/>
        "Pause"
      } else {
        <Icon name={icons.play}/>
        if timeline.is_at_end { "Replay" } else { "Play" }
      }
    </button>
    <button
      class="ghost icon"
      aria-label="Next lift"
      data-tip="Next lift"
      data-tip-keys="L"
      disabled={timeline.is_at_end}
      on.click={timeline.step_forward()}
    >
      <Icon name={icons.chevron_right}/>
    </button>
    <button
      class="ghost icon"
      aria-label="3× speed"
      aria-pressed={timeline.is_fast}
      on.click={timeline.toggle_speed()}
    >
      "3×"
    </button>
  </div>
}

pub view LiftStrip() {
  <div class="segmented strip" role="group" aria-label="Stage of the call">
    <button
      aria-pressed={timeline.stage is :arrival}
      on.click={timeline.show(timeline.port, :arrival)}
    >
      "Arrival"
    </button>
    <div class="ticks">
      // The keyboard reaches these by Previous and Next, so Tab doesn't stop at each.
      for at, lift in timeline.lifts key at {
        <button
          class="plain tick port-{lift.container.to}"
          class.off={lift.kind.is_off}
          class.extra={lift.kind is :lift_off | :put_back}
          tabindex="-1"
          aria-label="Lift {at + 1}"
          aria-current={timeline.stage == :working(at + 1)}
          data-tip={wording.lift(lift)}
          on.click={timeline.show(timeline.port, :working(at + 1))}
        ></button>
      }
    </div>
    <button
      aria-pressed={timeline.stage is :departure}
      on.click={timeline.show(timeline.port, :departure)}
    >
      "Departure"
    </button>
  </div>
}
