import icons { Icon }
import ./playback
import ./routine { Act, Frame, act_on, frame_count }

pub view Timeline() {
  live act = act_on(playback.frame)

  <section class="timeline" aria-label="Timeline">
    <button
      class="play primary"
      on.click={if playback.is_playing { playback.pause() } else { playback.play() }}
    >
      if playback.is_playing {
        <Icon name={icons.pause}/>"Pause"
      } else {
        <Icon name={icons.play}/>"Play"
      }
    </button>
    <div class="track">
      <div class="acts">
        for choice in Act.all {
          <button
            class="plain act-{choice.name}"
            aria-current={choice == @act}
            on.click={
              playback.pause_on(choice.first_frame)
              playback.play()
            }
          >
            {choice.label}
          </button>
        }
      </div>
      <input
        type="range"
        aria-label="Frame"
        min="0"
        max={frame_count - 1}
        value={playback.frame}
        on.pointerdown={playback.pause()}
        on.input={playback.pause_on(value)}
      />
    </div>
    <p class="frame">"Frame " <b>"{playback.frame}"</b></p>
  </section>
}
