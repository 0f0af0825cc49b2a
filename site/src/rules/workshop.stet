// The whole workshop, what the player can do to it, and how time passes there.
import json { Json }

import ./books { Account, Books, balance }
import ./calendar { ticks_per_season, ticks_per_year }
import ./crew { Crew }
import ./customers { Customer }
import ./floor { Chair, Floor, chair_count }
import ./history { Era }
import ./jobs
import ./machines { Machines, Model }
import ./market { Market }
import ./news { Entry, News }
import ./order_book { Order, OrderBook }
import ./new_pairs { Mix }
import ./promises {
  cost_of_missing, has_grown_older, has_had_lessons, has_practiced, is_beyond_saving, loses_no_sock,
  mill_cost, mill_pairs, retires_on_time, treats_orders_fairly, treats_skills_fairly,
}
import ./sock { Design, Sock, Step, Style }
import ./unraveling

part workshop/tick, workshop/selling, workshop/closing

pub const wool_per_pair = 4
pub const credit_limit = 250

// A pair with no customer went to the stalls.
pub data Sale { key number: Int, design: Design, price: Int, customer: Customer? = none }

pub type Outcome = endured | lost(Step) | bankrupt

// Why an order can't be accepted.
pub type Refusal = not_on_offer | story_is_over | cannot_make(missing: List<Step>)

// Why no pairs can be sent to the mill.
pub type MillRefusal =
  | not_open
  | story_is_over
  | is_hand_knitted
  | no_mill_yet
  | cannot_pay(cost: Int)

pub type Workshop {
  pub readonly now: Size = 0,
  pub readonly floor: Floor,
  pub readonly crew: Crew,
  pub readonly machines: Machines,
  pub readonly market: Market = Market {},
  pub readonly books: Books,
  pub readonly mix: Mix,
  pub readonly order_book: OrderBook = OrderBook(),
  pub readonly latest_sales: List<Sale> = [],
  pub readonly chronicle: List<Entry> = [],
}
  // Nobody works on a step that they don't know, or sits idle while they could be working.
  claim jobs.is_shared_out(@floor, @crew, @machines)
  // No machine ever works on a hand-knitted sock.
  claim every worker, held in @floor.in_hand {
    worker is :knitter(_) or not held.design.is_hand_knitted
  }
  // Every apprentice's teacher still has the skill.
  claim @crew.has_able_teachers()
  // A step that nobody knows stays lost, whatever the player does.
  claim every method {
    every step: Step {
      if @crew.knows(step) { old @crew.knows(step) }
    }
  }
  // Every job that's taken is the longest waiting one that the worker can do.
  claim every pub method { jobs.went_in_turn(old @floor, @floor, @crew, @machines) }
  // No decision of the player's changes a sock, a skill or the stalls. Only time does.
  claim every pub method except [tick] { @floor.has_same_socks_as(old @floor) }
  claim every pub method except [tick] { @crew.has_same_skills_as(old @crew) }
  claim every pub method except [tick] { @market == old @market and @now == old @now }
  // A decision changes nobody's duty but that of the knitter whom it's about.
  claim every pub method except [tick, assign, set_free] { @crew == old @crew }
  // Each pair is sold once, as it's finished, and nothing else brings money in.
  claim every pub method {
    pairs = @floor.pairs_made - old @floor.pairs_made
    @books.sales() == old @books.sales() + pairs and (pairs > 0 or @books.purse <= old @books.purse)
  }
  // A machine only ever arrives by being bought.
  claim every pub method except [buy] { @machines == old @machines }
  // No other decision changes an order, so accepting is final.
  claim every pub method except [tick, accept, send_to_mill] { @order_book == old @order_book }
  // A forfeit is only paid for an order that has fallen due. `tick` claims to pay nothing itself.
  claim every method except [tick, pay_forfeits] { Books.pay(expense: :forfeits) never called }
  // No order stays open after its due year.
  claim every pub method {
    if old @has_nothing_overdue() { @has_nothing_overdue() }
  }
  // However the story ends, and whatever is done afterward, the ledger explains the purse.
  claim every pub method {
    if old @has_whole_ledger_if_over() { @has_whole_ledger_if_over() }
  }

spec fn Workshop.has_whole_ledger_if_over(self) -> Bool {
  @outcome() is none or @books.purse == 120 + @ledger().sum(balance)
}

spec fn Workshop.has_nothing_overdue(self) -> Bool {
  every order in @order_book.orders {
    not order.is_open() or calendar.year_at(@now) <= order.customer.due
  }
}

pub Workshop is Json

pub fn Workshop.new() -> Workshop {
  claim result.machines == Machines() and result.order_book.orders.is_empty()

  (crew, machines, mix) = (Crew(), Machines(), Mix(1))
  var floor = new_pairs.opening_floor(mix)
  jobs.share_out(edit floor, crew, machines)
  Workshop { floor, crew, machines, books: Books(), mix }
}

pub fn Workshop.year(self) -> Int { calendar.year_at(@now) }

pub fn Workshop.era(self) -> read Era { history.era_in(@year()) }

// No machine does a heel or a foot, so no sock can be finished once either is lost.
pub fn Workshop.outcome(self) -> Outcome? {
  spec can_finish = @crew.knows(:heel) and @crew.knows(:foot)
  claim (result is none) == (can_finish and @books.purse >= -250 and calendar.year_at(@now) < 1930)
  claim if result == :endured { can_finish and @books.purse >= -250 }
  claim if result is some(:lost(step)) { not @crew.knows(step) }
  claim if result == :bankrupt { @books.purse < -250 }

  if not @crew.knows(:heel) { return :lost(:heel) }
  if not @crew.knows(:foot) { return :lost(:foot) }
  if @books.purse < -credit_limit { return :bankrupt }
  if @year() >= calendar.last_year { return :endured }
  none
}

// The order whose forfeit has sunk the workshop, if the bank would otherwise have let it go on.
pub fn Workshop.sunk_by(self) -> Order? {
  if @outcome() != :bankrupt { return none }
  @order_book.orders.first_where(order => {
    @now == calendar.start_of(order.customer.due + 1)
      and @books.purse + order.forfeit() >= -credit_limit
  })
}

// The year that the story ended partway through, if it did.
pub fn Workshop.part_year(self) -> Int? {
  if @outcome() is not none and @now % ticks_per_year != 0 { @books.current.year } else { none }
}

// The account of each whole year, and of any part year.
pub fn Workshop.ledger(self) -> List<Account> {
  if @part_year() is none { @books.past } else { @books.past + [@books.current] }
}

pub fn Workshop.can_make_fancy(self) -> Bool { jobs.can_knit_fancy_legs(@crew, @machines) }

pub fn Workshop.set_mix(edit self, mix: Mix) {
  if @can_make_fancy() { @mix = mix }
}

pub fn Workshop.set_free(edit self, chair: Chair) {
  claim @crew.knitters[chair].duty == :free and @crew.differs_only_at(old @crew, chair)

  @crew.set_free(chair)
  jobs.share_out(edit @floor, @crew, @machines)
}

// Posts a knitter to a step that they know, or apprentices them to one that they don't.
pub fn Workshop.assign(edit self, chair: Chair, step: Step) fails crew.Obstacle {
  spec knows_step = (old @crew).skill(chair, step).level > 0
  claim succeeds == (knows_step or (old @crew).could_learn(chair, step))
  claim if succeeds and knows_step { @crew.knitters[chair].duty == :posted(step) }
  claim if succeeds and not knows_step {
    @crew.knitters[chair].lesson() is some(lesson)
      and lesson.step == step
      and (old @crew).is_best_teacher(lesson.teacher, chair, step)
  }

  claim if fails { identical(self, old self) } else { @crew.differs_only_at(old @crew, chair) }

  if @crew.knitters[chair].knows(step) {
    @crew.post(chair, step)
  } else {
    @crew.apprentice(chair, step)
  }

  jobs.share_out(edit @floor, @crew, @machines)
}

pub fn Workshop.can_buy(self, model: Model) -> Bool {
  @outcome() is none and model.first_sold <= @year() and model.price <= @books.purse
}

// Buys the next machine for a step, if it's on sale, the purse allows and the story isn't over.
pub fn Workshop.buy(edit self, step: Step) {
  // The bank lends for wages and wool, and never for machines.
  claim @books.purse >= min(0, old @books.purse)
  claim if machines.find(step, old @machines.mark(step) + 1) is some(model)
      and old @outcome() is none
      and model.first_sold <= @year()
      and model.price <= old @books.purse {
    @machines.mark(step) == old @machines.mark(step) + 1
      and @books.purse == old @books.purse - model.price
  } else {
    identical(self, old self)
  }

  claim every other: Step {
    other == step or @machines.mark(other) == old @machines.mark(other)
  }

  model = copy (@machines.next_for(step) else return)
  if not @can_buy(model) { return }
  @books.pay(:machines, model.price)
  @machines.install(model)
  @chronicle.push(Entry { tick: @now, news: :bought(step, model.mark) })
  jobs.share_out(edit @floor, @crew, @machines)
}

// This year's offer, until it's accepted.
pub fn Workshop.offer(self) -> Customer? {
  claim every customer: Customer {
    (result == customer)
      == (customer.offered == calendar.year_at(@now) and not @order_book.has(customer))
  }

  customer = try customers.offering_in(@year())
  if @order_book.has(customer) { none } else { customer }
}

// The offer that has arrived at this very tick, unless the story has ended with it.
pub fn Workshop.new_offer(self) -> Customer? {
  if @now % ticks_per_year == 0 and @outcome() is none { @offer() } else { none }
}

pub fn Workshop.refusal(self, customer: Customer) -> Refusal? {
  spec can_make = every step: Step {
    not jobs.is_missing(@crew, @machines, customer.design(), step)
  }

  claim (result is none) == (@offer() == customer and @outcome() is none and can_make)
  claim if result == :not_on_offer { @offer() != customer }
  claim if result == :story_is_over { @outcome() is not none }
  claim if result is some(:cannot_make(steps)) {
    every step: Step {
      steps.has(step) == jobs.is_missing(@crew, @machines, customer.design(), step)
    }
  }

  if @offer() != customer { return :not_on_offer }
  if @outcome() is not none { return :story_is_over }
  missing = jobs.missing_steps(@crew, @machines, customer.design())
  if missing.is_empty() { none } else { :cannot_make(missing) }
}

// Takes a customer's order, unless there's a reason to refuse it.
pub fn Workshop.accept(edit self, customer: Customer) {
  claim if old @refusal(customer) is none {
    @order_book.orders == old @order_book.orders + [Order { customer }]
  } else {
    identical(self, old self)
  }

  claim identical(self, Workshop { ..old self, order_book: @order_book, chronicle: @chronicle })

  if @refusal(customer) is not none { return }
  @order_book.add(customer)
  @chronicle.push(Entry { tick: @now, news: :accepted(customer) })
}

// The order that's still open in the winter of its due year, unless the story is over.
pub fn Workshop.order_due_this_winter(self) -> Order? {
  if @outcome() is not none or calendar.season_at(@now) != :winter { return none }
  @order_book.orders.first_where(order => order.is_open() and order.customer.due == @year())
}

// That order, if the winter has begun at this very tick.
pub fn Workshop.newly_due_order(self) -> Order? {
  if @now % ticks_per_season == 0 { @order_due_this_winter() } else { none }
}

// Of several reasons, it gives the one that lasts longest.
pub fn Workshop.mill_refusal(self, customer: Customer) -> MillRefusal? {
  spec open = @order_book.find(customer) is some(found) and found.is_open()
  spec cost = if @order_book.find(customer) is some(found) { mill_cost(found) } else { 0 }
  spec has_mill = calendar.year_at(@now) >= 1887
  claim (result is none)
    == (open
      and @outcome() is none
      and not customer.is_hand_knitted
      and has_mill
      and cost <= @books.purse)
  claim match result {
    none => true
    some(:not_open) => not open
    some(:story_is_over) => @outcome() is not none
    some(:is_hand_knitted) => customer.is_hand_knitted
    some(:no_mill_yet) => not has_mill
    some(:cannot_pay(asked)) => asked == cost and cost > @books.purse
  }

  order = @order_book.find(customer) else return :not_open
  if not order.is_open() { return :not_open }
  if @outcome() is not none { return :story_is_over }

  // The mill has only machines, and no machine ever works on a hand-knitted sock.
  if customer.is_hand_knitted { return :is_hand_knitted }
  if @year() < history.first_mill_year { return :no_mill_yet }
  if order.batch_cost() > @books.purse { :cannot_pay(order.batch_cost()) } else { none }
}

// Pays the mill to deliver a batch of a customer's order, unless there's a reason to refuse.
pub fn Workshop.send_to_mill(edit self, customer: Customer) {
  // It never brings money in, and never puts the workshop in debt, or deeper in it.
  claim min(0, old @books.purse) <= @books.purse <= old @books.purse

  // The mill's machines never knit for a hand-knitted order, and a closed order never changes.
  claim every at, was in old @order_book.orders {
    if was.customer.is_hand_knitted or not was.is_open() { @order_book.orders[at] == was }
  }

  claim if old @mill_refusal(customer) is none and old @order_book.find(customer) is some(was) {
    @order_book.has_had_from_mill(old @order_book, customer, mill_pairs(was))
      and @books.has_paid_mill(old @books, mill_cost(was))
  } else {
    identical(self, old self)
  }

  claim identical(self, Workshop {
    ..old self,
    books: @books,
    order_book: @order_book,
    chronicle: @chronicle,
  })

  order = copy (@order_book.find(customer) else return)
  if @mill_refusal(customer) is not none { return }
  @books.pay(:mill, order.batch_cost())
  if @order_book.deliver_from_mill(customer).is_filled() {
    @chronicle.push(Entry { tick: @now, news: :filled(customer) })
  }
}
