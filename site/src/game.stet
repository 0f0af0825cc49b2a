// The game in progress, and the clock that drives it.
import ./rules/calendar
import ./rules/floor { Chair }
import ./rules/orders { Mix }
import ./rules/sock { Step }
import ./rules/workshop { Workshop }

pub table Pace | label: Str | seasons_per_minute: Int {
  steady       | "1×"       | 15
  brisk        | "3×"       | 45
  flying       | "8×"       | 120
}

pub var shop = Workshop()
pub var pace = Pace.steady
pub var is_playing = false

pub live outcome = @shop.outcome()
pub live is_running = @is_playing and @outcome is none

pub fn toggle_clock() { @is_playing = not @is_playing }

pub fn set_pace(chosen: Pace) { @pace = chosen }

pub fn assign(chair: Chair, step: Step) { @shop.assign(chair, step) }

pub fn set_free(chair: Chair) { @shop.set_free(chair) }

pub fn buy(step: Step) { @shop.buy(step) }

pub fn set_mix(mix: Mix) { @shop.set_mix(mix) }

task keep_time {
  run while @is_running

  var last_frame = await Window.next_frame(), ticks_due = 0.0
  loop {
    now = await Window.next_frame()

    // A hidden tab gets no frames, and the workshop shouldn't leap ahead when it's shown again.
    minutes = min(now - last_frame, 250.0) / 60_000.0
    last_frame = now
    ticks_due += minutes * F64(@pace.seasons_per_minute * calendar.ticks_per_season)
    while ticks_due >= 1.0 and @is_playing {
      ticks_due -= 1.0
      @shop.tick()
    }
  }
}
