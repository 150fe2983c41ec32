// The ride down the valley.

// The player gets a moment to see every line level before the tram leaves.
const last_look = 1200ms
const ride_milliseconds = 7000.0

// How far the tram has gone, from 0 to 1. It's none while the tram is at the dairy.
pub var progress: F64? = none

pub action depart(delay: Duration = last_look) {
  restart if running

  await sleep(delay)
  if not Window.matches_media("(prefers-reduced-motion: reduce)") { await glide() }
  @progress = 1.0
}

fn glide() {
  var done = 0.0
  var last_frame = await Window.next_frame()
  while done < 1.0 {
    @progress = done
    now = await Window.next_frame()

    // A hidden tab gets no frames, and the tram waits for it.
    done += min(now - last_frame, 250.0) / ride_milliseconds
    last_frame = now
  }
}

pub fn skip_ahead() {
  depart.stop()
  @progress = 1.0
}

pub fn return_to_dairy() {
  depart.stop()
  @progress = none
}
