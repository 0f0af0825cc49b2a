// The game in progress, and the player's decisions. clock.stet drives it, and saves.stet stores it.
import ./presses
import ./rules/advice { Advice }
import ./rules/customers { Customer }
import ./rules/floor { Chair }
import ./rules/lookout { Lookout }
import ./rules/new_pairs { Mix }
import ./rules/sock { Step }
import ./rules/workshop { Workshop }
import ./saves

pub var shop = saves.saved_game

// It looks round each season and after each decision. At every tick its advice would flicker.
var lookout = Lookout(@shop)

pub live offer = @shop.offer()
pub live advice = @lookout.advice
pub live other_troubles = @lookout.other_troubles
pub live outcome = @shop.outcome()

pub fn assign(chair: Chair, step: Step) {
  @shop.assign(chair, step)
  take_stock()
}

pub fn set_free(chair: Chair) {
  @shop.set_free(chair)
  take_stock()
}

pub fn buy(step: Step) {
  @shop.buy(step)
  take_stock()
}

pub fn set_mix(mix: Mix) {
  @shop.set_mix(mix)
  take_stock()
}

// Accepting is final, so the press has to have been meant for this very offer.
pub fn accept(customer: Customer, pressed_at: F64) {
  if @offer != customer or not presses.could_answer(pressed_at, :offer) { return }
  @shop.accept(customer)
  take_stock()
}

pub fn send_to_mill(customer: Customer) {
  @shop.send_to_mill(customer)
  take_stock()
}

fn take_stock() {
  @lookout.take_stock(@shop)
  saves.save()
}

pub fn tick() { @shop.tick() }

// Looks round at a season's end. The troubles that it returns count as told.
pub fn troubles_due_a_stop() -> List<Advice>? {
  if @lookout.calls_for_stop(@shop) { @lookout.named() } else { none }
}

pub fn resume_from(take workshop: Workshop) {
  @shop = workshop
  @lookout = Lookout(@shop)
}

// An offer that's there when the page opens isn't a change.
task watch_offers {
  loop {
    shown = @offer
    await until @offer != shown
    presses.note_change(:offer)
  }
}
