// Keeps the advice up to date, and says when the clock should stop.
import ./advice { Advice, advise }
import ./calendar
import ./workshop { Workshop }

const ticks_between_alarms = 6 * calendar.ticks_per_season

pub type Lookout { pub readonly advice: Advice, last_alarm: (Advice, Int)? = none }

pub fn Lookout.new(shop: Workshop) -> Lookout { Lookout { advice: advise(shop) } }

// Looks round after a decision.
pub fn Lookout.take_stock(edit self, shop: Workshop) { @advice = advise(shop) }

// Looks round at a season's end. If the clock should stop, the advice says why.
pub fn Lookout.sounds_alarm(edit self, shop: Workshop) -> Bool {
  @take_stock(shop)
  if not @advice.is_urgent() { return false }
  if @last_alarm is some((reason, at))
      and reason == @advice
      and shop.now < at + ticks_between_alarms {
    return false
  }

  @last_alarm = (@advice, shop.now)
  true
}
