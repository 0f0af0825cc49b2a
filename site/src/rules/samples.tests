// Ready-made workshops, for tests to begin from.
import ./calendar
import ./forging { with_purse, with_rusty }
import ./players { Player, post_away_from, run_until }
import ./workshop { Workshop }

// A game whose only decision was to accept the school's order as it arrived.
pub fn school_at(tick: Int) -> Workshop {
  var shop = Player {}.play_until(1884)
  shop.accept(:school)
  run_until(edit shop, tick)
  shop
}

pub fn in_1930_with(purse: Int) -> Workshop {
  with_purse(Player { heel_turners: 2, mix: 2 }.play_until(1930), purse)
}

// In Spring 1905 this workshop has delivered four of Bond Street's pairs, and is losing the toe.
pub fn losing_the_toe() -> Workshop {
  var shop = Player { heel_turners: 5, mix: 0, best_mark: 2 }.play_until(1903)
  shop.accept(:bond_street)
  while shop.order_book.orders[0].delivered < 4 { shop.tick() }
  post_away_from(edit shop, :toe)
  run_until(edit shop, calendar.start_of(1905))
  post_away_from(edit shop, :toe)
  with_rusty(shop, :toe, 2)
}
