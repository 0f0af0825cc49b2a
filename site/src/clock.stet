// The clock that drives the game: how fast it goes, and when it starts and stops.
import widgets/toasts

import ./game
import ./presses
import ./rules/calendar
import ./saves
import ./telling

pub table Pace | label: Str | seasons_per_minute: Int {
  steady       | "1×"       | 15
  brisk        | "3×"       | 45
  flying       | "8×"       | 120
}

pub var pace = Pace.steady
var is_playing = false

pub live is_running = @is_playing and game.outcome is none and not saves.is_save_lost

// A press that comes as the clock stops by itself was meant for Pause.
pub fn toggle(pressed_at: F64) {
  if @is_playing { return pause() }
  if presses.could_answer(pressed_at, :stop) { @is_playing = true }
}

pub fn pause() {
  stop()
  saves.save()
}

pub fn set_pace(chosen: Pace) { @pace = chosen }

pub fn stop() { @is_playing = false }

pub fn stop_by_itself() {
  stop()
  presses.note_change(:stop)
}

// It gives its reason in a message, since the advice may be scrolled out of sight.
fn stop_and_say(message: Str, kind: toasts.Kind) {
  stop_by_itself()
  toasts.show(message, kind: kind)
}

fn tick() {
  game.tick()
  if game.outcome is none and game.shop.now % calendar.ticks_per_season != 0 { return }
  saves.save()
  if game.troubles_due_a_stop() is some(troubles) {
    stop_and_say(telling.stop_for_troubles(troubles, game.shop), :warning)
  }

  if game.shop.new_offer() is some(customer) {
    stop_and_say(telling.stop_for_offer(customer), :info)
  }

  if game.shop.newly_due_order() is some(order) {
    stop_and_say(telling.stop_for_last_winter(order), :warning)
  }

  saves.keep_if_fifth_year()
}

task keep_time {
  run while @is_running

  var last_frame = await Window.next_frame(), ticks_due = 0.0
  loop {
    now = await Window.next_frame()

    // A hidden tab gets no frames, and the workshop shouldn't leap ahead when it's shown again.
    minutes = min(now - last_frame, 250.0) / 60_000.0
    last_frame = now
    ticks_due += minutes * F64(@pace.seasons_per_minute * calendar.ticks_per_season)
    while ticks_due >= 1.0 and @is_running {
      ticks_due -= 1.0
      tick()
    }
  }
}
