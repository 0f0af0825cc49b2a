// Keeps the advice up to date, and says when the clock should stop.
import ./advice { Advice, advise, warnings }
import ./calendar
import ./workshop { Workshop }

const ticks_between_alarms = 6 * calendar.ticks_per_season

pub type Lookout {
  pub readonly advice: Advice,
  // What the clock has lately stopped for, and when.
  alarms: Map<Advice, Int> = Map(),
}

pub fn Lookout.new(shop: Workshop) -> Lookout { Lookout { advice: advise(shop) } }

// Looks round after a decision. A trouble that's mended will be news if it comes back, except for
// debt, since a purse can waver about the line for years.
pub fn Lookout.take_stock(edit self, shop: Workshop) {
  @advice = advise(shop)
  current = warnings(shop)
  @alarms.retain((reason, at) => {
    shop.now < at + ticks_between_alarms and (current.has(reason) or reason == :deep_in_debt)
  })
}

// Looks round at a season's end. If the clock should stop, the advice says why.
pub fn Lookout.sounds_alarm(edit self, shop: Workshop) -> Bool {
  @take_stock(shop)
  unheard = warnings(shop).filter(warning => warning.is_urgent() and not @alarms.has(warning))
  @advice = unheard.first() else return false
  @alarms[@advice] = shop.now
  true
}
