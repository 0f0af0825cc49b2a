// Looks at a workshop before and after a tick, and checks the rules that aren't proved.
import ./books { Account, Expense }
import ./calendar { ticks_per_season, ticks_per_year }
import ./customers { Customer }
import ./floor { Chair, Floor, Worker, chairs }
import ./history
import ./jobs
import ./knitter { Lesson }
import ./news { News, Teaching }
import ./order_book { Order }
import ./new_pairs
import ./skill { beginner }
import ./sock { Design, Sock, Step, Style }
import ./workshop { Workshop }

pub fn tick_and_check(edit shop: Workshop) {
  before = copy shop
  shop.tick()
  if before.outcome() is not none { return }
  check_turns(before, shop)
  check_stitches(before, shop)
  check_new_pairs(before, shop)
  check_unraveling(before, shop)
  check_sales(before, shop)
  check_closings(before, shop)
  check_last_winter(shop)
  check_costs(before, shop)
  check_people(before, shop)
}

pub fn check_until(edit shop: Workshop, tick: Int) {
  while shop.now < tick and shop.outcome() is none { tick_and_check(edit shop) }
}

// Presses an order's button, and checks what comes of it.
pub fn send_and_check(edit shop: Workshop, customer: Customer) {
  before = copy shop
  shop.send_to_mill(customer)
  was = before.order_book.orders.first_where(order => order.customer == customer)
  missing = was.map(order => customer.pairs - order.delivered - order.from_mill) else 0
  pairs = if before.year() > customer.due { 0 } else { min(5, missing) }
  cost = pairs * customer.price / 2
  is_allowed = pairs > 0
    and not customer.is_hand_knitted
    and before.era().mills > 0
    and cost <= before.books.purse
    and before.outcome() is none
  expect (before.mill_refusal(customer) is none) == is_allowed
  if not is_allowed {
    expect shop == before
    return
  }

  expect shop.order_book.find(customer)
    == was.map(order => Order { ..order, from_mill: order.from_mill + pairs })
  account = before.books.current
  expect shop.books.current == Account { ..account, paid_to_mill: account.paid_to_mill + cost }
  told = shop.chronicle[before.chronicle.size..].map(entry => entry.news)
  expect told.size == (if pairs == missing { 1 } else { 0 })
    and told.all(news => news == :filled(customer))
}

// An heir takes their own turn, and doesn't just carry on with their parent's sock.
fn check_turns(before: Workshop, shop: Workshop) {
  for worker, sock in shop.floor.in_hand {
    is_newcomer = worker is :knitter(chair)
      and shop.crew.knitters[chair].person != before.crew.knitters[chair].person
    is_carrying_on = before.floor.in_hand.get(worker) is some(held)
      and held.id == sock.id
      and held.step == sock.step
    if is_carrying_on and not is_newcomer { continue }
    older = shop.floor.waiting.filter(other => other.ready_since < sock.ready_since)
    expect older.all(other => not jobs.can_do(shop.crew, shop.machines, worker, other))
  }
}

fn speed_of(shop: Workshop, worker: Worker, step: Step) -> Int {
  :knitter(chair) = worker else {
    return shop.machines.at(step)?.stitches_per_tick() else panic("no machine")
  }

  alone = shop.crew.knitters[chair].skill(step).stitches_per_tick()
  is_teaching = shop.crew.knitters.any(other => other.lesson()?.teacher == chair)
  if is_teaching { alone / 2 } else { alone }
}

fn ends_step(shop: Workshop, worker: Worker, held: Sock) -> Bool {
  held.stitches + speed_of(shop, worker, held.step) >= held.stitches_needed()
}

fn unfinished(floor: Floor) -> List<Sock> { floor.in_hand.values() + floor.waiting }

// Each sock in hand gains just what its worker knits in a tick.
fn check_stitches(before: Workshop, shop: Workshop) {
  socks = unfinished(shop.floor)
  for worker, held in before.floor.in_hand {
    is_passed_on = ends_step(before, worker, held)
    sock = socks.first_where(other => other.id == held.id) else {
      is_finished = is_passed_on and held.step == :toe
      expect is_finished or shop.floor.socks_unraveled > before.floor.socks_unraveled
      continue
    }

    expected = if is_passed_on {
      (Int(held.step) + 1, 0)
    } else {
      (Int(held.step), held.stitches + speed_of(before, worker, held.step))
    }

    expect (Int(sock.step), sock.stitches) == expected
  }
}

fn can_make(shop: Workshop, design: Design) -> Bool {
  Step.all.all(step => {
    marks_needed = if step == :leg and design.style == :fancy { 3 } else { 1 }
    shop.crew.knows(step)
      or (not design.is_hand_knitted and shop.machines.mark(step) >= marks_needed)
  })
}

// The floor is kept full, with matching pairs for the short order that's due soonest, or else in
// the mix. The orders are taken as they stand after the tick's deliveries and forfeits.
fn check_new_pairs(before: Workshop, shop: Workshop) {
  expect 47 <= shop.floor.unfinished_count() <= 48
  if shop.floor.socks_begun == before.floor.socks_begun { return }
  socks = unfinished(shop.floor) + shop.floor.odd_socks
  begun = socks.filter(sock => sock.id >= before.floor.socks_begun)
  expect begun.size == shop.floor.socks_begun - before.floor.socks_begun
  for sock in begun {
    earlier = socks.filter(other => other.id / 2 < sock.id / 2)
    var expected = new_pairs.design_of_pair(sock.id / 2, shop.mix)
    for order in shop.order_book.orders.sorted_by(order => -order.customer.due) {
      design = order.customer.design()
      in_sight =
        order.delivered + order.from_mill + earlier.count(other => other.design == design) / 2
      is_short = order.forfeited == 0 and in_sight < order.customer.pairs
      if is_short and can_make(shop, design) { expected = design }
    }

    expect sock.design == expected and begun.count(other => other.id == sock.id) == 1
  }
}

fn is_hopeless_hand_knitting(shop: Workshop, design: Design, next_step: Int) -> Bool {
  design.is_hand_knitted and Step.all[next_step..].any(step => not shop.crew.knows(step))
}

// Just the socks that can't be finished are unraveled. A fancy one waits until it's on a pile.
fn check_unraveling(before: Workshop, shop: Workshop) {
  expect not unfinished(shop.floor)
    .any(sock => is_hopeless_hand_knitting(shop, sock.design, Int(sock.step)))
  if not shop.crew.knows(:leg) and shop.machines.mark(:leg) < 3 {
    expect shop.mix == 0 and shop.floor.pile(:leg).all(sock => sock.design.style == :plain)
    return
  }

  expect shop.mix == before.mix
  var hopeless =
    before.floor.waiting.count(sock => is_hopeless_hand_knitting(shop, sock.design, Int(sock.step)))
  for worker, held in before.floor.in_hand {
    next_step = Int(held.step) + if ends_step(before, worker, held) { 1 } else { 0 }
    if is_hopeless_hand_knitting(shop, held.design, next_step) { hopeless += 1 }
  }

  expect shop.floor.socks_unraveled == before.floor.socks_unraveled + hopeless
}

// The account that this tick went into, which has been closed if the tick ended a year.
fn account_for(before: Workshop, shop: Workshop) -> read Account {
  if shop.now % ticks_per_year == 0 {
    shop.books.past[before.books.past.size]
  } else {
    shop.books.current
  }
}

// A finished sock is sold with its match if that's on the line. A pair that no order takes floods
// the market for the next.
fn check_sales(before: Workshop, shop: Workshop) {
  var line = before.floor.odd_socks.map(sock => sock.design)
  var market = before.market, sales = List<(Design, Int)>()
  var delivered = before.order_book.orders.map(order => order.delivered + order.from_mill)
  for worker in jobs.workers {
    held = before.floor.in_hand.get(worker) else continue
    if held.step != :toe or not ends_step(before, worker, held) { continue }
    at = line.find(held.design) else {
      line.push(held.design)
      continue
    }

    line.remove(at)
    taker = before.order_book.orders.find_last_where(order => {
      order.customer.design() == held.design and before.year() <= order.customer.due
    })

    if taker is some(place) and delivered[place] < before.order_book.orders[place].customer.pairs {
      delivered[place] += 1
      sales.push((held.design, before.order_book.orders[place].customer.price))
      continue
    }

    style = held.design.style
    sales.push((held.design, market.price(style, shop.era(), shop.machines.count_for(style))))
    market.add_pair(style)
  }

  if shop.now % ticks_per_season == 0 { market.pass_season() }
  expect shop.floor.odd_socks.map(sock => sock.design) == line and shop.market == market
  expect shop.order_book.orders.map(order => order.delivered + order.from_mill) == delivered
  expect shop.books.pairs_sold() == shop.floor.pairs_made

  (was, account) = (before.books.current, account_for(before, shop))
  expect account.takings == was.takings + sales.sum(((_, price)) => price)
  expect account.fancy_pairs
    == was.fancy_pairs + sales.count(((design, _)) => design.style == :fancy)
  earlier = before.latest_sales.map(sale => (sale.design, sale.price))
  expect shop.latest_sales.map(sale => (sale.design, sale.price)) == (earlier + sales).last_items(5)

  if shop.now % ticks_per_year != 0 { return }
  closing = [Style.plain, :fancy].map(
    style => market.price(style, before.era(), shop.machines.count_for(style))
  )
  expect [account.plain_price, account.fancy_price] == closing
}

// An order closes with its last pair or at the end of its due year, and the chronicle tells of it.
fn check_closings(before: Workshop, shop: Workshop) {
  var closings = List<News>()
  for at, order in shop.order_book.orders {
    (was, customer) = (before.order_book.orders[at], order.customer)
    missing = customer.pairs - order.delivered - was.from_mill
    expect order.forfeited == if shop.year() > customer.due { missing } else { 0 }
    if missing == 0 and order.delivered > was.delivered { closings.push(:filled(customer)) }
    if missing > 0 and shop.now == calendar.start_of(customer.due + 1) {
      closings.push(:missed(customer, missing))
    }
  }

  told = shop.chronicle[before.chronicle.size..].map(entry => entry.news)
  expect told.count(news => news is :filled(_) | :missed(_, _)) == closings.size
  expect closings.all(news => told.has(news))
}

// The clock stops at the first tick of an order's last winter, if it's open and the story goes on.
fn check_last_winter(shop: Workshop) {
  due = shop.order_book.orders.first_where(order => {
    shop.now == calendar.start_of(order.customer.due + 1) - ticks_per_season
      and order.delivered + order.from_mill < order.customer.pairs
      and shop.outcome() is none
  })

  expect shop.newly_due_order() == due
}

// Wool is paid for as it's used, and wages and upkeep at the rates of the season that has ended.
// A forfeit is paid as its order falls due, and a tick pays nothing for machines or to the mill.
fn check_costs(before: Workshop, shop: Workshop) {
  wool = 2 * (shop.floor.socks_begun - before.floor.socks_begun)
  seasons = if shop.now % ticks_per_season == 0 { 1 } else { 0 }
  wages = seasons * 8 * history.wage_in(before.year())
  upkeep = seasons * Step.all.sum(step => 2 * shop.machines.mark(step))
  forfeits = shop.order_book.orders
    .filter(order => shop.now == calendar.start_of(order.customer.due + 1))
    .sum(order => (order.customer.pairs - order.delivered - order.from_mill) * order.customer.price)

  (was, account) = (before.books.current, account_for(before, shop))
  paid = Expense.all.map(expense => account.spent_on(expense) - was.spent_on(expense))
  expect paid == [wool, wages, upkeep, 0, 0, forfeits]
  expect account.year == before.year() and shop.books.current.year == shop.year()
  for step in Step.all {
    hands = chairs.count(chair => before.floor.in_hand.get(:knitter(chair))?.step == step)
    expect account.hand_ticks[Int(step)] == was.hand_ticks[Int(step)] + hands
  }
}

// Nobody's duty changes without a reason, and the chronicle tells of each change.
fn check_people(before: Workshop, shop: Workshop) {
  told = shop.chronicle[before.chronicle.size..].map(entry => entry.news)
  for chair in chairs {
    (was, knitter) = (before.crew.knitters[chair], shop.crew.knitters[chair])
    expect told.has(:retired(was.person)) == (knitter.person != was.person)
    if knitter.person != was.person {
      expect knitter.duty == :free and knitter.knows(:foot) == shop.crew.knows(:foot)
      check_heir(before, shop, chair)
      continue
    }

    for step in Step.all {
      expect told.has(:forgot(was.person, step)) == (was.knows(step) and not knitter.knows(step))
    }

    match was.duty {
      :free => expect knitter.duty == :free
      :posted(step) => expect knitter.duty == if knitter.knows(step) { was.duty } else { :free }
      :learning(lesson) => check_lesson(before, shop, chair, lesson, told)
    }
  }
}

fn check_heir(before: Workshop, shop: Workshop, chair: Chair) {
  for step in Step.all {
    shown = match step {
      :heel => 0
      :foot => chairs.map(other => level_at_seasons_end(before, other, :foot)).max() else 0
      :cuff | :leg | :toe => level_at_seasons_end(before, chair, step)
    }

    expect shop.crew.knitters[chair].skill(step).level == min(shown, beginner)
  }
}

// What a knitter's level comes to once the season's last tick has been worked, and skills have
// faded.
fn level_at_seasons_end(before: Workshop, chair: Chair, step: Step) -> Int {
  (knitter, now) = (before.crew.knitters[chair], before.now + 1)
  if knitter.lesson()?.step == step and knitter.ticks_left_to_learn(step) == 1 { return beginner }
  var skill = knitter.skill(step)
  if before.floor.in_hand.get(:knitter(chair))?.step == step { skill.practice(now) }
  if before.crew.pupil_of(chair)?.lesson()?.step != step { skill.pass_season(now) }
  skill.level
}

fn check_lesson(before: Workshop, shop: Workshop, pupil: Chair, lesson: Lesson, told: [News]) {
  (knitter, step) = (shop.crew.knitters[pupil], lesson.step)
  teacher = before.crew.knitters[lesson.teacher].person
  expect told.has(:learned(Teaching { pupil: knitter.person, teacher, step }))
    == knitter.knows(step)
  if knitter.knows(step) {
    expect knitter.duty == :free
  } else if shop.crew.knitters[lesson.teacher].person == teacher {
    expect knitter.lesson() == lesson
  } else if told.has(:lost_teacher(knitter.person, step)) {
    expect knitter.duty == :free and shop.crew.teacher_for(pupil, step) fails _
  } else {
    expect knitter.lesson()?.step == step
  }
}
