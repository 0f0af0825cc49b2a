// The game in progress, the clock that drives it, and its place in the browser's storage.
import json
import storage
import widgets/dialog
import widgets/toasts

import ./presses
import ./rules/calendar
import ./rules/customers { Customer }
import ./rules/floor { Chair }
import ./rules/lookout { Lookout }
import ./rules/new_pairs { Mix }
import ./rules/sock { Step }
import ./rules/workshop { Workshop }
import ./telling

pub table Pace | label: Str | seasons_per_minute: Int {
  steady       | "1×"       | 15
  brisk        | "3×"       | 45
  flying       | "8×"       | 120
}

const save_key = "workshop"
const ticks_between_fifth_years = 5 * calendar.ticks_per_year

live saved = storage.slot(save_key, Workshop(), on.outside_change: follow_other_tab())

// Copies of the workshop from every fifth year, to go back to if it fails. They're stored under
// their old name, since that's where players' browsers have them.
live fifth_years = storage.slot("checkpoints", List<Workshop>(), from_text: read_fifth_years)

pub var shop = @saved.value
pub var pace = Pace.steady
pub var is_playing = false

// The saved game can't be read, and the player has yet to say what should take its place. It's a
// var so that they can play on even if storage is too full to save their choice.
pub var is_save_lost = @saved.is_unreadable

// It looks round each season and after each decision. At every tick its advice would flicker.
var lookout = Lookout(@shop)

pub live offer = @shop.offer()
pub live advice = @lookout.advice
pub live other_troubles = @lookout.other_troubles
pub live outcome = @shop.outcome()
pub live is_running = @is_playing and @outcome is none and not @is_save_lost

// The latest few fifth years that leave time to do things differently.
pub live recent_fifth_years = {
  years = @fifth_years.value.map(copied => copied.year()).filter(year => year <= @shop.year() - 3)
  years[max(0, years.size - 3)..].list()
}

pub live latest_fifth_year = @fifth_years.value.last()?.year()

// A press that comes as the clock stops by itself was meant for Pause.
pub fn toggle_clock(pressed_at: F64) {
  if @is_playing { return pause() }
  if presses.could_answer(pressed_at, :stop) { @is_playing = true }
}

pub fn pause() {
  @is_playing = false
  save()
}

pub fn set_pace(chosen: Pace) { @pace = chosen }

pub fn assign(chair: Chair, step: Step) {
  @shop.assign(chair, step)
  take_stock()
}

pub fn set_free(chair: Chair) {
  @shop.set_free(chair)
  take_stock()
}

pub fn buy(step: Step) {
  @shop.buy(step)
  take_stock()
}

pub fn set_mix(mix: Mix) {
  @shop.set_mix(mix)
  take_stock()
}

// Accepting is final, so the press has to have been meant for this very offer.
pub fn accept(customer: Customer, pressed_at: F64) {
  if @offer != customer or not presses.could_answer(pressed_at, :offer) { return }
  @shop.accept(customer)
  take_stock()
}

pub fn send_to_mill(customer: Customer) {
  @shop.send_to_mill(customer)
  take_stock()
}

pub action ask_to_start_again() {
  skip if running

  pause()
  if await dialog.confirm(
    "Start again in 1880?",
    detail: "This workshop, its records and every year to go back to will be gone.",
    accept: "Start afresh",
    is_destructive: true,
  ) {
    start_again()
  }
}

pub action ask_to_go_back(year: Int) {
  skip if running

  if await dialog.confirm(
    "Go back to {year}?",
    detail: "All that has happened since Spring {year} will be gone, with any later year to go back to.",
    accept: "Go back",
    is_destructive: true,
  ) {
    go_back_to(year)
  }
}

// Goes on from a fifth year, or with none, starts afresh.
pub fn replace_lost_save(fifth_year: Int?) {
  if not give_up_lost_save() { return }
  if fifth_year is some(year) { go_back_to(year) } else { start_again() }
}

// Returns false if there's none to give up.
fn give_up_lost_save() -> Bool { replace(edit @is_save_lost, false) }

fn start_again() {
  @fifth_years.set([])
  resume_from(Workshop())
  save()

  // The slot takes a save that can't be read for a new workshop, so it sees no change to write.
  if @saved.is_unreadable { _ = Storage.set(:local, save_key, json.encode(@shop)) }
}

fn go_back_to(year: Int) {
  resume_from(@fifth_years.value.first_where(copied => copied.year() == year) else return)
  @fifth_years.set(@fifth_years.value.filter(copied => copied.year() <= year))
  save()
}

// Two tabs would otherwise play two games, and each would save over the other.
fn follow_other_tab() {
  // A question that's still open was asked about the game that was here before.
  ask_to_start_again.stop()
  ask_to_go_back.stop()
  if @is_running { stop_by_itself() }
  @is_save_lost = @saved.is_unreadable
  resume_from(@saved.value)
}

fn resume_from(take workshop: Workshop) {
  @shop = workshop
  @is_playing = false
  @lookout = Lookout(@shop)
}

fn save() {
  if not @is_save_lost { @saved.set(@shop) }
}

fn take_stock() {
  @lookout.take_stock(@shop)
  save()
}

fn tick() {
  @shop.tick()
  if @outcome is none and @shop.now % calendar.ticks_per_season != 0 { return }
  save()
  if @lookout.calls_for_stop(@shop) {
    stop_and_say(telling.stop_for_troubles(@lookout.named(), @shop), :warning)
  }

  if @shop.new_offer() is some(customer) { stop_and_say(telling.stop_for_offer(customer), :info) }
  if @shop.newly_due_order() is some(order) {
    stop_and_say(telling.stop_for_last_winter(order), :warning)
  }

  if @shop.now % ticks_between_fifth_years == 0 { keep_fifth_year() }
}

// An older save may have later ones, from before the player went back, and those are dropped.
fn keep_fifth_year() {
  earlier = @fifth_years.value.filter(copied => copied.now < @shop.now)
  @fifth_years.set(earlier + [@shop])
}

// One that can't be read is left out, so that it doesn't take the others with it.
fn read_fifth_years(text: Str) -> List<Workshop>? {
  json.decode_saved<List<Workshop>>(text) catch _ {
    copies = try json.try_decode<List<json.RawJson>>(text)
    copies.filter_map(copied => json.try_decode<Workshop>(copied.text()))
  }
}

fn stop_by_itself() {
  @is_playing = false
  presses.note_change(:stop)
}

// It gives its reason in a message, since the advice may be scrolled out of sight.
fn stop_and_say(message: Str, kind: toasts.Kind) {
  stop_by_itself()
  toasts.show(message, kind: kind)
}

// An offer that's there when the page opens isn't a change.
task watch_offers {
  loop {
    shown = @offer
    await until @offer != shown
    presses.note_change(:offer)
  }
}

task keep_time {
  run while @is_running

  var last_frame = await Window.next_frame(), ticks_due = 0.0
  loop {
    now = await Window.next_frame()

    // A hidden tab gets no frames, and the workshop shouldn't leap ahead when it's shown again.
    minutes = min(now - last_frame, 250.0) / 60_000.0
    last_frame = now
    ticks_due += minutes * F64(@pace.seasons_per_minute * calendar.ticks_per_season)
    while ticks_due >= 1.0 and @is_running {
      ticks_due -= 1.0
      tick()
    }
  }
}
