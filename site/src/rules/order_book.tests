import ./calendar { start_of }
import ./jobs
import ./players { Player, run_until }
import ./workshop { Refusal, Workshop }

fn accept_on_arrival(edit shop: Workshop, customer: Customer) {
  run_until(edit shop, start_of(customer.offered))
  shop.accept(customer)
  expect shop.order_book.has(customer)
}

test "an offer stands from the first tick of its year to the last" {
  var shop = Workshop()
  for (tick, offer) in [
    (399, none),
    (400, some(Customer.vicar)),
    (799, some(:vicar)),
    (800, none),
  ] {
    run_until(edit shop, tick)
    expect shop.offer() == offer
    expect shop.refusal(:vicar) == if offer is none { some(Refusal.not_on_offer) } else { none }
  }
}

test "an offer can be accepted only once" {
  var shop = Workshop()
  accept_on_arrival(edit shop, :vicar)
  shop.accept(:vicar)
  expect shop.offer() is none and shop.order_book.orders.size == 1
  expect shop.chronicle.map(entry => entry.news) == [:accepted(:vicar)]
}

test "a machine stands in for a lost step, except for hand-knitted socks" {
  player = Player { heel_turners: 5, best_mark: 3 }
  var shop = player.play_until(1903)
  expect shop.machines.mark(:toe) > 0 and not shop.crew.knows(:toe)
  expect shop.refusal(:bond_street) == Refusal.cannot_make([:toe])
  shop.accept(:bond_street)
  expect shop.order_book.orders.is_empty()
  expect player.play_until(1908).refusal(:colliery) is none
}

test "fancy socks are refused if nobody knows the leg, unless there's a Jacquard frame" {
  shop = Player { heel_turners: 6, mix: 0, best_mark: 3 }.play_until(1921)
  expect not shop.crew.knows(:leg) and shop.refusal(:store) is none
  steam = Player { heel_turners: 6, best_mark: 2 }.play_until(1921).machines
  expect jobs.missing_steps(shop.crew, steam, Customer.store.design()) == [:leg]
  expect jobs.missing_steps(shop.crew, steam, Customer.army.design()).is_empty()
}

test "no order is accepted once the story is over" {
  var shop = Workshop()
  shop.buy(:cuff)
  for chair in [0, 2, 5] { shop.assign(chair, :leg) }
  run_until(edit shop, start_of(1882))
  expect shop.offer() == :vicar and shop.refusal(:vicar) == :story_is_over
}
