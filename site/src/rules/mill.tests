// Sending part of an order to the mill.
import ./calendar { start_of }
import ./customers { Customer }
import ./forging { with_purse, with_rusty }
import ./jobs
import ./names { agnes, martha }
import ./order_book { Order }
import ./players { Player, post_away_from, run_until, winter_of }
import ./samples { school_at }
import ./workshop { MillRefusal, Outcome, Workshop }

fn press(edit shop: Workshop, customer: Customer, times: Int) {
  for _ in 0..times {
    expect shop.mill_refusal(customer) is none
    shop.send_to_mill(customer)
  }
}

fn check_refused(shop: Workshop, customer: Customer, reason: MillRefusal) {
  expect shop.mill_refusal(customer) == reason
  var pressed = copy shop
  pressed.send_to_mill(customer)
  expect pressed == shop
}

test "the mill is refused until the first tick of 1887" {
  check_refused(school_at(each(winter_of(1886), start_of(1887) - 1)), :school, :no_mill_yet)
  expect school_at(start_of(1887)).mill_refusal(:school) is none
}

test "five pairs cost half their price, and aren't the workshop's pairs or takings" {
  before = school_at(winter_of(1888))
  expect before.books.purse == 1097 and before.order_book.orders[0].missing() == 12
  var shop = copy before
  press(edit shop, :school, 1)
  expect shop.books.purse == 997
  expect shop.order_book.orders == [Order { customer: :school, delivered: 48, from_mill: 5 }]
  expect shop.books.pairs_sold() == 122
    and shop.books.current.takings == before.books.current.takings
  expect shop.floor == before.floor and shop.market == before.market

  run_until(edit shop, start_of(1889))
  expect shop.order_book.orders
    == [Order { customer: :school, delivered: 53, from_mill: 5, forfeited: 2 }]
  account = shop.books.past[8]
  expect (account.year, account.spent_on(:mill), account.spent_on(:forfeits), account.profit())
    == (1888, 100, 80, -60)
  expect shop.books.purse == 1001
}

test "the last batch is just what's missing, and later pairs go to the stalls" {
  var shop = school_at(winter_of(1888))
  press(edit shop, :school, 3)
  expect shop.books.purse == 857 and shop.chronicle.last()?.news == :filled(:school)
  check_refused(shop, :school, :not_open)

  run_until(edit shop, start_of(1889))
  expect shop.order_book.orders == [Order { customer: :school, delivered: 48, from_mill: 12 }]
  expect shop.latest_sales.any(
    sale => sale.design == Customer.school.design() and sale.customer is none
  )
  expect shop.books.purse == 905
}

test "fewer pairs are begun for an order that the mill has helped with" {
  var shop = school_at(start_of(1887))
  expect (shop.books.purse, shop.order_book.orders[0].received()) == (833, 22)
  press(edit shop, :school, 2)
  expect (shop.books.purse, shop.order_book.orders[0].received()) == (633, 32)

  run_until(edit shop, winter_of(1888))
  indigo = Customer.school.design()
  expect shop.order_book.orders[0].missing() == 2 and shop.floor.count_of(indigo) == 10
  expect school_at(winter_of(1888)).floor.count_of(indigo) == 26
  run_until(edit shop, start_of(1889))
  expect shop.order_book.orders[0].is_filled() and shop.books.purse == 903
}

test "the bank lends nothing for the mill" {
  var shop = school_at(start_of(1884))
  for chair in [martha, agnes] { shop.assign(chair, :leg) }
  run_until(edit shop, winter_of(1888))
  expect shop.books.purse == 418 and shop.order_book.orders[0].missing() == 31
  press(edit shop, :school, 4)
  expect shop.books.purse == 18
  check_refused(shop, :school, :cannot_pay(100))

  run_until(edit shop, start_of(1930))
  expect shop.outcome() == :bankrupt and shop.now == start_of(1889) and shop.books.purse == -366
  expect shop.ledger().sum(account => account.profit()) == -486
}

test "a purse that has just enough can be emptied, and one that's a pound short can't" {
  shop = school_at(winter_of(1888))
  check_refused(with_purse(shop, each(99, 0, -100)), :school, :cannot_pay(100))
  var just_enough = with_purse(shop, 100)
  press(edit just_enough, :school, 1)
  expect just_enough.books.purse == 0
}

test "the mill knits fancy socks, until the story is over" {
  var shop = Player {}.play_until(1893)
  check_refused(shop, :cyclists, :not_open)
  shop.accept(:cyclists)
  press(edit shop, :cyclists, 1)
  expect shop.books.purse == 832 and shop.books.current.spent_on(:mill) == 200

  run_until(edit shop, start_of(1930))
  expect shop.outcome() == Outcome.lost(:heel) and shop.now == start_of(1896)
  expect shop.order_book.orders[0].received() == 10 and shop.books.purse == 822
  check_refused(shop, :cyclists, :story_is_over)
}

test "the mill can fill an order that the workshop can no longer make" {
  var shop = Player { heel_turners: 4, mix: 2, best_mark: 2 }.play_until(1921)
  shop.accept(:store)
  shop = with_rusty(shop, :leg, 2)
  while shop.crew.knows(:leg) {
    post_away_from(edit shop, :leg)
    shop.tick()
  }

  expect jobs.missing_steps(shop.crew, shop.machines, Customer.store.design()) == [:leg]
  press(edit shop, :store, 24)
  expect shop.order_book.orders[0].is_filled()
}

test "the mill takes no hand-knitted order, and no order that has been missed" {
  var shop = Player { accepts: [:school, :hall] }.play_until(each(1886, 1887))
  check_refused(shop, :hall, :is_hand_knitted)
  check_refused(school_at(start_of(1889)), :school, :not_open)
}
