import icons { Icon }
import ./animal/routine { Act, Frame, act_on, frame_count }
import ./hand
import ./playback

pub fn play_or_pause() {
  hand.finish()
  if playback.is_playing { playback.pause() } else { playback.play() }
}

fn pause_on(frame: Frame) {
  hand.finish()
  playback.pause_on(frame)
}

fn play_act(act: Act) {
  pause_on(act.first_frame)
  playback.play()
}

pub view Timeline() {
  <section class="timeline" aria-label="Timeline">
    <button
      class="play primary"
      data-tip="Play or pause"
      data-tip-keys="P"
      on.click={play_or_pause()}
    >
      <Icon name={if playback.is_playing { icons.pause } else { icons.play }}/>
      if playback.is_playing { "Pause" } else { "Play" }
    </button>
    <div class="track">
      <div class="acts">
        for act in Act.all {
          <button
            class="plain act-{act.name}"
            aria-current={act == act_on(playback.frame)}
            on.click={play_act(act)}
          >
            {act.label}
          </button>
        }
      </div>
      <input
        type="range"
        aria-label="Frame"
        min="0"
        max={frame_count - 1}
        value={playback.frame}
        on.pointerdown={playback.pause()}
        on.input={pause_on(value)}
      />
    </div>
    <p class="frame">"Frame " <b>"{playback.frame}"</b></p>
  </section>
}
