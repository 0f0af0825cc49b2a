// When each press began, and whether that was late enough to be meant for what's on the page. A
// click only comes as its press ends, and the page may have changed since.
// Times are in milliseconds, on the clock that events and frames share.

const time_to_react = 500.0

// The times of whatever was there when the page opened, and of a change that's yet to be drawn.
const long_ago = -F64.infinity()
const not_yet = F64.infinity()

type Source = mouse | pen | finger | key

// What the page can put under the player's hand unasked: Play in place of Pause, or a new Accept.
pub type Change = stop | offer

var beginnings = Map<Source, F64>()
var drawn_at = Map<Change, F64>()

// The whole page listens, since a finger that lands on one button can be lifted from another that
// has appeared under it.
pub fn note_pointer(event: PointerEvent) { @beginnings[pointer_of(event)] = event.time_stamp }

pub fn note_key(event: KeyEvent) {
  if event.key is " " | "Enter" and not event.repeat { @beginnings[:key] = event.time_stamp }
}

// Returns when the press that gave this click began. A screen reader's click has no press before
// it.
pub fn finish(click: PointerEvent) -> F64 {
  source: Source = if click.click_count == 0 { :key } else { pointer_of(click) }
  @beginnings.swap_remove(source) else click.time_stamp
}

// The player can't see a change until the next frame, which in a hidden tab may be a long way off.
// So their time to react starts from that frame, and no press counts until it has come.
pub action note_change(change: Change) {
  restart if running for change

  @drawn_at[change] = not_yet
  @drawn_at[change] = await Window.next_frame()
}

// Whether a press that began then can have been meant for what the change put on the page.
pub fn could_answer(pressed_at: F64, change: Change) -> Bool {
  pressed_at >= (@drawn_at.get(change) else long_ago) + time_to_react
}

fn pointer_of(event: PointerEvent) -> Source {
  if event.touch { :finger } else if event.pen { :pen } else { :mouse }
}
