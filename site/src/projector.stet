// Plays the film of the open page's accident.
import ./band
import ./film/score { cues }
import ./film/timing { last_moment, seconds_per_beat }
import ./rules/comic { Page }

// This is in beats, and is none when no film is playing.
pub var time: F64? = none

pub fn prefers_stillness() -> Bool { Window.matches_media("(prefers-reduced-motion: reduce)") }

pub action play(page: Page) {
  restart if running

  @time = 0.0

  // The pause lets the film's panel scroll into view.
  await sleep(500ms)
  score = cues(page)
  var beats = 0.0, last_frame = await Window.next_frame()
  while beats < last_moment(page) {
    @time = beats
    now = await Window.next_frame()

    // A hidden tab gets no frames, so a long gap counts as a short one.
    next = beats + min(now - last_frame, 250.0) / 1000.0 / seconds_per_beat
    for cue in score {
      if beats <= cue.beat < next { band.play(cue.sound) }
    }

    (beats, last_frame) = (next, now)
  }

  @time = none
}

pub fn stop() {
  play.stop()
  @time = none
}
