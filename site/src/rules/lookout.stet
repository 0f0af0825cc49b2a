// Keeps the advice up to date, and says when the clock should stop.
import ./advice { Advice, advise, troubles, warnings }
import ./calendar
import ./workshop { Workshop }

const ticks_between_stops = 6 * calendar.ticks_per_season

pub type Lookout {
  pub readonly advice: Advice,
  // The troubles that are named along with it.
  pub readonly other_troubles: List<Advice>,
  // The troubles that the clock has lately stopped for, and when.
  told_at: Map<Advice, Int> = Map(),
}

// It names every trouble, since the game may have been saved at a stop for several.
pub fn Lookout.new(shop: Workshop) -> Lookout {
  claim every trouble in warnings(shop) { result.names(trouble) or not trouble.is_trouble() }

  advice = advise(shop)
  other_troubles = troubles(shop).filter(trouble => trouble != advice)
  Lookout { advice, other_troubles }
}

pub fn Lookout.named(self) -> List<Advice> { [@advice] + @other_troubles }

spec fn Lookout.names(self, trouble: Advice) -> Bool {
  trouble == @advice or @other_troubles.has(trouble)
}

spec fn Lookout.has_lately_told(self, trouble: Advice, now: Int) -> Bool {
  @told_at.get(trouble) is some(at) and now - at < 6 * calendar.ticks_per_season
}

// A trouble is due a stop unless it has had one in the last year and a half.
spec fn Lookout.is_due(self, trouble: Advice, shop: Workshop) -> Bool {
  warnings(shop).has(trouble) and trouble.is_trouble() and not @has_lately_told(trouble, shop.now)
}

// Looks round after a decision. A trouble that's mended will be news if it comes back, except for
// debt, since a purse can waver about the line for years.
pub fn Lookout.take_stock(edit self, shop: Workshop) {
  claim every trouble: Advice {
    not @told_at.has(trouble) or @told_at.get(trouble) == (old @told_at).get(trouble)
  }

  claim every trouble in warnings(shop) {
    @told_at.has(trouble) == (old self).has_lately_told(trouble, shop.now)
  }

  @advice = advise(shop)
  @other_troubles = []
  current = warnings(shop)
  @told_at.retain((trouble, at) => {
    shop.now < at + ticks_between_stops and (current.has(trouble) or trouble == :deep_in_debt)
  })
}

// Looks round at a season's end. If the clock should stop, it names every trouble that's due.
pub fn Lookout.calls_for_stop(edit self, shop: Workshop) -> Bool {
  claim result == any trouble in warnings(shop) { (old self).is_due(trouble, shop) }
  claim if result {
    every trouble: Advice { @names(trouble) == (old self).is_due(trouble, shop) }
  }

  // What's named counts as told, and nothing is silenced without being named.
  claim every trouble: Advice {
    if result and @names(trouble) {
      @told_at.get(trouble) == shop.now
    } else {
      not @told_at.has(trouble) or @told_at.get(trouble) == (old @told_at).get(trouble)
    }
  }

  @take_stock(shop)
  unheard = troubles(shop).filter(trouble => not @told_at.has(trouble))
  @advice = unheard.first() else return false
  @other_troubles = unheard[1..].list()
  spec before = @told_at
  for at, trouble in unheard {
    invariant every other: Advice {
      @told_at.get(other)
        == if unheard[..at].has(other) { some(shop.now) } else { before.get(other) }
    }

    @told_at[trouble] = shop.now
  }

  true
}
