import random

import ./calendar { ticks_per_season }
import ./jobs
import ./players { Player, run_until }
import ./sock { Step }

type Trouble = heel | stranded_socks | debt

fn trouble_named_by(advice: Advice) -> Trouble? {
  match advice {
    :heel_is_leaving(_) | :heel_is_fading(_) => :heel
    :nobody_is_on(_) => :stranded_socks
    :deep_in_debt => :debt
    else => none
  }
}

fn is_in(shop: Workshop, trouble: Trouble) -> Bool {
  match trouble {
    :heel => trouble_named_by(advise(shop)) == :heel
    :stranded_socks => shop.floor.waiting.any(sock => {
      not jobs.workers.any(worker => jobs.can_do(shop.crew, shop.machines, worker, sock))
    })
    :debt => shop.books.purse < -83
  }
}

// Sends everyone who knows one step to another, or frees someone, or does nothing.
fn meddle(edit shop: Workshop, edit rng: random.Rng) {
  (from, to) = (Step.all[rng.below(5)], Step.all[rng.below(5)])
  match rng.below(3) {
    0 => {
      for knitter in shop.crew.who_knows(from) {
        shop.assign(knitter.person.chair, to) catch _ { continue }
      }
    }
    1 => shop.set_free(rng.below(8))
    else => return
  }
}

// What the clock has stopped for, and when. Debt counts as one trouble even if the purse wavers.
fn forget_mended(edit told: Map<Trouble, Int>, shop: Workshop) {
  told.retain((trouble, _) => trouble == :debt or is_in(shop, trouble))
}

test "at each season's end, every trouble that there is has lately been named at a stop" (
  seed: u32,
) {
  var rng = random.new(seed)
  player = Player { heel_turners: rng.below(3), mix: rng.below(5) }
  var shop = player.play_until(1880 + rng.below(30))
  var lookout = Lookout(shop), told = Map<Trouble, Int>()
  loop {
    meddle(edit shop, edit rng)
    lookout.take_stock(shop)
    forget_mended(edit told, shop)

    run_until(edit shop, shop.now + ticks_per_season)
    stops = lookout.calls_for_stop(shop)
    if advise(shop) is :story_is_over | :heel_is_doomed(_) {
      expect not stops
      return
    }

    forget_mended(edit told, shop)
    told.retain((_, at) => shop.now - at < 6 * ticks_per_season)
    if stops {
      for advice in lookout.named() {
        reason = trouble_named_by(advice) else panic("the clock stopped for no reason")
        expect is_in(shop, reason) and not (reason == :debt and told.has(:debt))
        told[reason] = shop.now
      }
    }

    expect Trouble.all.filter(trouble => is_in(shop, trouble) and not told.has(trouble)) == []
  }
}
