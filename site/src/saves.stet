// The saved game and its fifth years, and each way in which another game takes this one's place.
import json
import storage
import widgets/dialog

import ./clock
import ./game
import ./rules/calendar
import ./rules/workshop { Workshop }

const save_key = "workshop"
const ticks_between_fifth_years = 5 * calendar.ticks_per_year

live saved = storage.slot(save_key, Workshop(), on.outside_change: follow_other_tab())

// Copies of the workshop from every fifth year, to go back to if it fails. They're stored under
// their old name, since that's where players' browsers have them.
live fifth_years = storage.slot("checkpoints", List<Workshop>(), from_text: read_fifth_years)

// The saved game can't be read, and the player has yet to say what should take its place. It's a
// var so that they can play on even if storage is too full to save their choice.
pub var is_save_lost = @saved.is_unreadable

pub live saved_game = @saved.value

// The latest few fifth years that leave time to do things differently.
pub live recent_fifth_years = {
  years =
    @fifth_years.value.map(copied => copied.year()).filter(year => year <= game.shop.year() - 3)
  years[max(0, years.size - 3)..].list()
}

pub live latest_fifth_year = @fifth_years.value.last()?.year()

pub fn save() {
  if not @is_save_lost { @saved.set(game.shop) }
}

// An older save may have later ones, from before the player went back, and those are dropped.
pub fn keep_if_fifth_year() {
  if game.shop.now % ticks_between_fifth_years != 0 { return }
  earlier = @fifth_years.value.filter(copied => copied.now < game.shop.now)
  @fifth_years.set(earlier + [game.shop])
}

// One that can't be read is left out, so that it doesn't take the others with it.
fn read_fifth_years(text: Str) -> List<Workshop>? {
  json.decode_saved<List<Workshop>>(text) catch _ {
    copies = try json.try_decode<List<json.RawJson>>(text)
    copies.filter_map(copied => json.try_decode<Workshop>(copied.text()))
  }
}

pub action ask_to_start_again() {
  skip if running

  clock.pause()
  if await dialog.confirm(
    "Start again in 1880?",
    detail: "This workshop, its records and every year to go back to will be gone.",
    accept: "Start afresh",
    is_destructive: true,
  ) {
    start_again()
  }
}

pub action ask_to_go_back(year: Int) {
  skip if running

  if await dialog.confirm(
    "Go back to {year}?",
    detail: "All that has happened since Spring {year} will be gone, with any later year to go back to.",
    accept: "Go back",
    is_destructive: true,
  ) {
    go_back_to(year)
  }
}

// Goes on from a fifth year, or with none, starts afresh.
pub fn replace_lost_save(fifth_year: Int?) {
  if not give_up_lost_save() { return }
  if fifth_year is some(year) { go_back_to(year) } else { start_again() }
}

// Returns false if there's none to give up.
fn give_up_lost_save() -> Bool { replace(edit @is_save_lost, false) }

fn start_again() {
  @fifth_years.set([])
  switch_to(Workshop())
  save()

  // The slot takes a save that can't be read for a new workshop, so it sees no change to write.
  if @saved.is_unreadable { _ = Storage.set(:local, save_key, json.encode(game.shop)) }
}

fn go_back_to(year: Int) {
  switch_to(@fifth_years.value.first_where(copied => copied.year() == year) else return)
  @fifth_years.set(@fifth_years.value.filter(copied => copied.year() <= year))
  save()
}

// Two tabs would otherwise play two games, and each would save over the other.
fn follow_other_tab() {
  // A question that's still open was asked about the game that was here before.
  ask_to_start_again.stop()
  ask_to_go_back.stop()
  if clock.is_running { clock.stop_by_itself() }
  @is_save_lost = @saved.is_unreadable
  switch_to(@saved.value)
}

fn switch_to(take workshop: Workshop) {
  clock.stop()
  game.resume_from(workshop)
}
