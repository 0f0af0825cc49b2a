// Who Turns the Heel: fifty years of a village sock workshop.
import widgets/dialog
import widgets/toasts
import widgets/tooltips

import ./clock
import ./game
import ./keys
import ./presses
import ./rules/floor { chairs }
import ./rules/sock { Step }
import ./rules/workshop { Workshop }
import ./saves
import ./views/bench { Bench }
import ./views/lost_save { LostSave }
import ./views/masthead { Masthead }
import ./views/noticeboard { Noticeboard }
import ./views/order_board { OrderBoard }
import ./views/records { Records }
import ./views/seat { Seat }
import ./views/stall { Stall }
import ./views/threads { Threads }

// The player has said yes to a question, or chosen what replaces a save that can't be read.
spec fn has_agreed() -> Bool {
  dialog.confirm returned true or saves.give_up_lost_save returned true
}

// No game, and no fifth year, is erased or replaced until the player has agreed to it.
claim before saves.start_again() { has_agreed() }
claim before saves.go_back_to(_) { has_agreed() }
claim never uses saves.give_up_lost_save except [LostSave]

claim never uses game.resume_from except [
  saves.start_again,
  saves.go_back_to,
  saves.follow_other_tab,
]

claim never uses Storage.set except [
  saves.start_again,
  saves.go_back_to,
  saves.save,
  saves.keep_if_fifth_year,
]

// An order is only accepted by a press that began long enough after its offer was drawn.
claim before Workshop.accept(_, _) { presses.could_answer(change: :offer) returned true }

view Page() {
  <div
    class="light game"
    class.running={clock.is_running}
    on.pointerdown={presses.note_pointer(event)}
    on.keydown={
      presses.note_key(event)
      keys.press(event)
    }
  >
    <Masthead/>
    <main>
      <Noticeboard/>
      <OrderBoard/>
      <div class="room">
        <div class="benches">
          for step in Step.all { <Bench step={step}/> }
          <Stall/>
        </div>
        <div class="seats">
          <Threads/>
          for chair in chairs { <Seat chair={chair}/> }
        </div>
      </div>
      <Records/>
    </main>
    if saves.is_save_lost { <LostSave/> }
    <dialog.ConfirmDialog/>
    <toasts.ToastList/>
    <tooltips.Tooltips delay={600ms}/>
  </div>
}
