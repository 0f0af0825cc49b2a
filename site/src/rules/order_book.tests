import ./calendar { season_at, start_of, year_at }
import ./jobs
import ./names { agnes, hannah, martha }
import ./news { News }
import ./players { Player, eager, run_until }
import ./referee { check_until }
import ./samples { losing_the_toe }
import ./sock { Sock }
import ./workshop { Outcome, Refusal, Workshop }

fn accept_on_arrival(edit shop: Workshop, customer: Customer) {
  run_until(edit shop, start_of(customer.offered))
  shop.accept(customer)
  expect shop.order_book.has(customer)
}

fn date_of(shop: Workshop, news: News) -> Text? {
  entry = try shop.chronicle.first_where(entry => entry.news == news)
  "{season_at(entry.tick).title} {year_at(entry.tick)}"
}

// Moves on a tick, and returns one sock of each pair that it begins.
fn begin_pairs(edit shop: Workshop) -> List<Sock> {
  first_id = shop.floor.socks_begun
  shop.tick()
  socks = shop.floor.waiting + shop.floor.in_hand.values()
  socks.filter(sock => sock.id >= first_id and sock.id % 2 == 0).sorted_by(sock => sock.id)
}

test "an offer stands from the first tick of its year to the last" {
  var shop = Workshop()
  for (tick, offer) in [
    (399, none),
    (400, some(Customer.vicar)),
    (799, some(:vicar)),
    (800, none),
  ] {
    run_until(edit shop, tick)
    expect shop.offer() == offer
    expect shop.refusal(:vicar) == if offer is none { some(Refusal.not_on_offer) } else { none }
  }
}

test "an offer can be accepted only once" {
  var shop = Workshop()
  accept_on_arrival(edit shop, :vicar)
  shop.accept(:vicar)
  expect shop.offer() is none and shop.order_book.orders.size == 1
  expect shop.chronicle.map(entry => entry.news) == [:accepted(:vicar)]
}

test "a machine stands in for a lost step, except for hand-knitted socks" {
  player = Player { heel_turners: 5, best_mark: 3 }
  var shop = player.play_until(1903)
  expect shop.machines.mark(:toe) > 0 and not shop.crew.knows(:toe)
  expect shop.refusal(:bond_street) == Refusal.cannot_make([:toe])
  shop.accept(:bond_street)
  expect shop.order_book.orders.is_empty()
  expect player.play_until(1908).refusal(:colliery) is none
}

test "fancy socks are refused if nobody knows the leg, unless there's a Jacquard frame" {
  shop = Player { heel_turners: 6, mix: 0, best_mark: 3 }.play_until(1921)
  expect not shop.crew.knows(:leg) and shop.refusal(:store) is none
  steam = Player { heel_turners: 6, best_mark: 2 }.play_until(1921).machines
  expect jobs.missing_steps(shop.crew, steam, Customer.store.design()) == [:leg]
  expect jobs.missing_steps(shop.crew, steam, Customer.army.design()).is_empty()
}

test "no order is accepted once the story is over" {
  var shop = Workshop()
  shop.buy(:cuff)
  for chair in [martha, agnes, hannah] { shop.assign(chair, :leg) }
  run_until(edit shop, start_of(1882))
  expect shop.offer() == :vicar and shop.refusal(:vicar) == :story_is_over
}

test "the vicar's order uses the socks under way, and its pairs never reach the stalls" {
  var shop = Workshop(), begun_for_it = 0, takings = 0
  accept_on_arrival(edit shop, :vicar)
  moss = Customer.vicar.design()
  expect shop.floor.count_of(moss) == 8
  while shop.order_book.orders[0].is_open() {
    before = copy shop
    is_short = 2 * before.order_book.orders[0].delivered + before.floor.count_of(moss) < 12
    begun = begin_pairs(edit shop)
    if is_short { begun_for_it += begun.count(sock => sock.design == moss) }
    if shop.order_book == before.order_book { continue }
    takings += shop.books.current.takings - before.books.current.takings
    expect shop.market == before.market
  }

  expect begun_for_it == 2 and takings == 300
  expect date_of(shop, :filled(:vicar)) == "Winter 1882"
  run_until(edit shop, start_of(1884))
  expect shop.books.purse == 532
}

test "the Hall's order goes before the school's, and the ribber takes none of its cuffs" {
  var shop = Workshop(), begun = List<Sock>()
  shop.buy(:cuff)
  for customer in [Customer.school, :hall] { accept_on_arrival(edit shop, customer) }
  while shop.year() < 1889 {
    begun.append(begin_pairs(edit shop))
    expect shop.floor.in_hand.get(:machine(:cuff))?.design != Customer.hall.design()
  }

  expect begun[..6].all(sock => sock.design == Customer.hall.design())
  expect begun.count(sock => sock.design.is_hand_knitted) == 6
  expect date_of(shop, :filled(:hall)) == "Spring 1887"
  expect date_of(shop, :filled(:school)) == "Winter 1888"
  expect shop.books.purse == 2349
}

test "the school's order is missed by seven pairs, and later ones go to the stalls" {
  var shop = Workshop()
  accept_on_arrival(edit shop, :school)
  run_until(edit shop, start_of(1889) - 1)
  expect shop.order_book.orders[0].is_open()
  shop.tick()
  expect shop.order_book.orders == [Order { customer: :school, delivered: 53, forfeited: 7 }]
  account = copy shop.books.past[8]
  expect (account.year, account.spent_on(:forfeits), account.profit()) == (1888, 280, -160)
  expect shop.books.purse == 901 and date_of(shop, :missed(:school, 7)) == "Spring 1889"

  run_until(edit shop, start_of(1889) + 100)
  expect shop.latest_sales.any(
    sale => sale.design == Customer.school.design() and sale.customer is none
  )
  run_until(edit shop, start_of(1890))
  expect shop.books.purse == 987 and shop.order_book.orders[0].delivered == 53
}

test "a forfeit can sink the workshop" {
  var shop = Workshop()
  accept_on_arrival(edit shop, :school)
  for chair in [martha, agnes] { shop.assign(chair, :leg) }
  run_until(edit shop, start_of(1930))
  expect shop.order_book.orders[0].delivered == 31
    and shop.books.past[8].spent_on(:forfeits) == 1160
  expect shop.outcome() == :bankrupt and shop.now == start_of(1889) and shop.books.purse == -766
  expect shop.ledger().size == 9 and shop.part_year() is none
  expect shop.ledger().sum(account => account.profit()) == -886
}

test "an order that isn't yet due when the story ends costs nothing" {
  var shop = Workshop()
  accept_on_arrival(edit shop, :cyclists)
  run_until(edit shop, start_of(1930))
  expect shop.outcome() == Outcome.lost(:heel) and shop.now == start_of(1896)
  expect shop.order_book.orders == [Order { customer: :cyclists, delivered: 5 }]
  expect shop.ledger().all(account => account.spent_on(:forfeits) == 0) and shop.books.purse == 1022
}

test "once the toe is lost, Bond Street's socks are unraveled and its order waits to be forfeited" {
  var shop = losing_the_toe()
  design = Customer.bond_street.design()
  expect shop.floor.count_of(design) == 12 and shop.crew.knows(:toe)
  check_until(edit shop, start_of(1905) + 300)
  expect not shop.crew.knows(:toe) and shop.order_book.orders[0].is_open()
  left = shop.floor.odd_socks.count(sock => sock.design == design)
  expect shop.floor.socks_unraveled == 12 - left
  while shop.year() < 1907 {
    expect begin_pairs(edit shop).all(sock => not sock.design.is_hand_knitted)
  }

  expect shop.order_book.orders == [Order { customer: :bond_street, delivered: 4, forfeited: 6 }]
  expect shop.books.past.last().map(account => (account.year, account.spent_on(:forfeits)))
    == some((1906, 1200))
}

test "orders reward the later machines, and a workshop that fills them all can reach £22,000" {
  purses = [1, 3].map(best_mark => Player { ..eager, best_mark }.play_until(1930).books.purse)
  expect purses[0] < 10_000 and purses[1] >= 22_000
}

// The customers' terms, written out apart from their table so that a slip there is caught.
expect Customer.all.map(customer => {
  hand_knitted = if customer.is_hand_knitted { " hand-knitted" } else { "" }
  socks = "{customer.pairs} {customer.style.name} {customer.yarn.name}{hand_knitted}"
  "{customer.offered} {customer.due} {customer.title} {socks} {customer.price}"
})
  == [
    "1881 1883 The vicar 6 plain moss 50",
    "1884 1888 The school 60 plain indigo 40",
    "1885 1887 The Hall 6 fancy heather hand-knitted 120",
    "1893 1896 The cyclists 30 fancy mustard 80",
    "1898 1901 The railway 100 plain indigo 40",
    "1903 1906 Bond Street 10 fancy madder hand-knitted 200",
    "1908 1911 The colliery 100 plain heather 40",
    "1914 1917 The army 130 plain moss 50",
    "1921 1927 The store 120 fancy mustard 60",
    "1922 1925 The Prince's tailor 10 fancy indigo hand-knitted 350",
  ]
