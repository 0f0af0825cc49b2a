// The whole workshop, what the player can do to it, and how time passes there.
import json { Json }

import ./books { Account, Books, balance }
import ./calendar { ticks_per_season, ticks_per_year }
import ./crew { Crew }
import ./customers { Customer }
import ./floor { Chair, Floor, chair_count }
import ./history { Era }
import ./jobs
import ./machines { Machines, Model }
import ./market { Market }
import ./news { Entry, News }
import ./order_book { Order, OrderBook }
import ./new_pairs { Mix }
import ./promises {
  cost_of_missing, has_grown_older, has_had_lessons, has_practiced, is_beyond_saving, loses_no_sock,
  mill_cost, mill_pairs, retires_on_time, treats_orders_fairly, treats_skills_fairly,
}
import ./sock { Design, Sock, Step, Style }
import ./unraveling

pub const wool_per_pair = 4
pub const credit_limit = 250

const sales_remembered = 5

// A pair with no customer went to the stalls.
pub data Sale { key number: Int, design: Design, price: Int, customer: Customer? = none }

pub type Outcome = endured | lost(Step) | bankrupt

// Why an order can't be accepted.
pub type Refusal = not_on_offer | story_is_over | cannot_make(missing: List<Step>)

// Why no pairs can be sent to the mill.
pub type MillRefusal =
  | not_open
  | story_is_over
  | is_hand_knitted
  | no_mill_yet
  | cannot_pay(cost: Int)

pub type Workshop {
  pub readonly now: Size = 0,
  pub readonly floor: Floor,
  pub readonly crew: Crew,
  pub readonly machines: Machines,
  pub readonly market: Market = Market {},
  pub readonly books: Books,
  pub readonly mix: Mix,
  pub readonly order_book: OrderBook = OrderBook(),
  pub readonly latest_sales: List<Sale> = [],
  pub readonly chronicle: List<Entry> = [],
}
  // Nobody works on a step that they don't know, or sits idle while they could be working.
  claim jobs.is_shared_out(@floor, @crew, @machines)
  // No machine ever works on a hand-knitted sock.
  claim every worker, held in @floor.in_hand {
    worker is :knitter(_) or not held.design.is_hand_knitted
  }
  // Every apprentice's teacher still has the skill.
  claim @crew.has_able_teachers()
  // A step that nobody knows stays lost, whatever the player does.
  claim every method {
    every step: Step {
      if @crew.knows(step) { old @crew.knows(step) }
    }
  }
  // Every job that's taken is the longest waiting one that the worker can do.
  claim every pub method { jobs.went_in_turn(old @floor, @floor, @crew, @machines) }
  // No decision of the player's changes a sock, a skill or the stalls. Only time does.
  claim every pub method except [tick] { @floor.has_same_socks_as(old @floor) }
  claim every pub method except [tick] { @crew.has_same_skills_as(old @crew) }
  claim every pub method except [tick] { @market == old @market and @now == old @now }
  // A decision changes nobody's duty but that of the knitter whom it's about.
  claim every pub method except [tick, assign, set_free] { @crew == old @crew }
  // Each pair is sold once, as it's finished, and nothing else brings money in.
  claim every pub method {
    pairs = @floor.pairs_made - old @floor.pairs_made
    @books.sales() == old @books.sales() + pairs and (pairs > 0 or @books.purse <= old @books.purse)
  }
  // A machine only ever arrives by being bought.
  claim every pub method except [buy] { @machines == old @machines }
  // No other decision changes an order, so accepting is final.
  claim every pub method except [tick, accept, send_to_mill] { @order_book == old @order_book }
  // A forfeit is only paid for an order that has fallen due. `tick` claims to pay nothing itself.
  claim every method except [tick, pay_forfeits] { Books.pay(expense: :forfeits) never called }
  // No order stays open after its due year.
  claim every pub method {
    if old @has_nothing_overdue() { @has_nothing_overdue() }
  }
  // However the story ends, and whatever is done afterward, the ledger explains the purse.
  claim every pub method {
    if old @has_whole_ledger_if_over() { @has_whole_ledger_if_over() }
  }

spec fn Workshop.has_whole_ledger_if_over(self) -> Bool {
  @outcome() is none or @books.purse == 120 + @ledger().sum(balance)
}

spec fn Workshop.has_nothing_overdue(self) -> Bool {
  every order in @order_book.orders {
    not order.is_open() or calendar.year_at(@now) <= order.customer.due
  }
}

pub Workshop is Json

pub fn Workshop.new() -> Workshop {
  claim result.machines == Machines() and result.order_book.orders.is_empty()

  (crew, machines, mix) = (Crew(), Machines(), Mix(1))
  var floor = new_pairs.opening_floor(mix)
  jobs.share_out(edit floor, crew, machines)
  Workshop { floor, crew, machines, books: Books(), mix }
}

pub fn Workshop.year(self) -> Int { calendar.year_at(@now) }

pub fn Workshop.era(self) -> read Era { history.era_in(@year()) }

pub fn Workshop.price(self, style: Style) -> Int {
  // Every machine that's bought counts against plain socks, and only the last frame against fancy.
  spec bought = @machines.mark(:cuff)
    + @machines.mark(:leg)
    + @machines.mark(:heel)
    + @machines.mark(:foot)
    + @machines.mark(:toe)
  spec counted = if style == :plain { bought } else if @machines.mark(:leg) == 3 { 1 } else { 0 }
  claim result == @market.price(style, history.era_in(calendar.year_at(@now)), counted)

  @market.price(style, @era(), @machines.count_for(style))
}

pub fn Workshop.wages_per_season(self) -> Int { chair_count * history.wage_in(@books.current.year) }

// No machine does a heel or a foot, so no sock can be finished once either is lost.
pub fn Workshop.outcome(self) -> Outcome? {
  spec can_finish = @crew.knows(:heel) and @crew.knows(:foot)
  claim (result is none) == (can_finish and @books.purse >= -250 and calendar.year_at(@now) < 1930)
  claim if result == :endured { can_finish and @books.purse >= -250 }
  claim if result is some(:lost(step)) { not @crew.knows(step) }
  claim if result == :bankrupt { @books.purse < -250 }

  if not @crew.knows(:heel) { return :lost(:heel) }
  if not @crew.knows(:foot) { return :lost(:foot) }
  if @books.purse < -credit_limit { return :bankrupt }
  if @year() >= calendar.last_year { return :endured }
  none
}

// The order whose forfeit has sunk the workshop, if the bank would otherwise have let it go on.
pub fn Workshop.sunk_by(self) -> Order? {
  if @outcome() != :bankrupt { return none }
  @order_book.orders.first_where(order => {
    @now == calendar.start_of(order.customer.due + 1)
      and @books.purse + order.forfeit() >= -credit_limit
  })
}

// The year that the story ended partway through, if it did.
pub fn Workshop.part_year(self) -> Int? {
  if @outcome() is not none and @now % ticks_per_year != 0 { @books.current.year } else { none }
}

// The account of each whole year, and of any part year.
pub fn Workshop.ledger(self) -> List<Account> {
  if @part_year() is none { @books.past } else { @books.past + [@books.current] }
}

pub fn Workshop.can_make_fancy(self) -> Bool { jobs.can_knit_fancy_legs(@crew, @machines) }

pub fn Workshop.set_mix(edit self, mix: Mix) {
  if @can_make_fancy() { @mix = mix }
}

pub fn Workshop.set_free(edit self, chair: Chair) {
  claim @crew.knitters[chair].duty == :free and @crew.differs_only_at(old @crew, chair)

  @crew.set_free(chair)
  jobs.share_out(edit @floor, @crew, @machines)
}

// Posts a knitter to a step that they know, or apprentices them to one that they don't.
pub fn Workshop.assign(edit self, chair: Chair, step: Step) fails crew.Obstacle {
  spec knows_step = (old @crew).skill(chair, step).level > 0
  claim succeeds == (knows_step or (old @crew).could_learn(chair, step))
  claim if succeeds and knows_step { @crew.knitters[chair].duty == :posted(step) }
  claim if succeeds and not knows_step {
    @crew.knitters[chair].lesson() is some(lesson)
      and lesson.step == step
      and (old @crew).is_best_teacher(lesson.teacher, chair, step)
  }

  claim if fails { identical(self, old self) } else { @crew.differs_only_at(old @crew, chair) }

  if @crew.knitters[chair].knows(step) {
    @crew.post(chair, step)
  } else {
    @crew.apprentice(chair, step)
  }

  jobs.share_out(edit @floor, @crew, @machines)
}

pub fn Workshop.can_buy(self, model: Model) -> Bool {
  @outcome() is none and model.first_sold <= @year() and model.price <= @books.purse
}

// Buys the next machine for a step, if it's on sale, the purse allows and the story isn't over.
pub fn Workshop.buy(edit self, step: Step) {
  // The bank lends for wages and wool, and never for machines.
  claim @books.purse >= min(0, old @books.purse)
  claim if machines.find(step, old @machines.mark(step) + 1) is some(model)
      and old @outcome() is none
      and model.first_sold <= @year()
      and model.price <= old @books.purse {
    @machines.mark(step) == old @machines.mark(step) + 1
      and @books.purse == old @books.purse - model.price
  } else {
    identical(self, old self)
  }

  claim every other: Step {
    other == step or @machines.mark(other) == old @machines.mark(other)
  }

  model = copy (@machines.next_for(step) else return)
  if not @can_buy(model) { return }
  @books.pay(:machines, model.price)
  @machines.install(model)
  @chronicle.push(Entry { tick: @now, news: :bought(step, model.mark) })
  jobs.share_out(edit @floor, @crew, @machines)
}

// This year's offer, until it's accepted.
pub fn Workshop.offer(self) -> Customer? {
  claim every customer: Customer {
    (result == customer)
      == (customer.offered == calendar.year_at(@now) and not @order_book.has(customer))
  }

  customer = try customers.offering_in(@year())
  if @order_book.has(customer) { none } else { customer }
}

// The offer that has arrived at this very tick, unless the story has ended with it.
pub fn Workshop.new_offer(self) -> Customer? {
  if @now % ticks_per_year == 0 and @outcome() is none { @offer() } else { none }
}

pub fn Workshop.refusal(self, customer: Customer) -> Refusal? {
  spec can_make = every step: Step {
    not jobs.is_missing(@crew, @machines, customer.design(), step)
  }

  claim (result is none) == (@offer() == customer and @outcome() is none and can_make)
  claim if result == :not_on_offer { @offer() != customer }
  claim if result == :story_is_over { @outcome() is not none }
  claim if result is some(:cannot_make(steps)) {
    every step: Step {
      steps.has(step) == jobs.is_missing(@crew, @machines, customer.design(), step)
    }
  }

  if @offer() != customer { return :not_on_offer }
  if @outcome() is not none { return :story_is_over }
  missing = jobs.missing_steps(@crew, @machines, customer.design())
  if missing.is_empty() { none } else { :cannot_make(missing) }
}

// Takes a customer's order, unless there's a reason to refuse it.
pub fn Workshop.accept(edit self, customer: Customer) {
  claim if old @refusal(customer) is none {
    @order_book.orders == old @order_book.orders + [Order { customer }]
  } else {
    identical(self, old self)
  }

  claim identical(self, Workshop { ..old self, order_book: @order_book, chronicle: @chronicle })

  if @refusal(customer) is not none { return }
  @order_book.add(customer)
  @chronicle.push(Entry { tick: @now, news: :accepted(customer) })
}

// The order that's still open in the winter of its due year, unless the story is over.
pub fn Workshop.order_due_this_winter(self) -> Order? {
  if @outcome() is not none or calendar.season_at(@now) != :winter { return none }
  @order_book.orders.first_where(order => order.is_open() and order.customer.due == @year())
}

// That order, if the winter has begun at this very tick.
pub fn Workshop.newly_due_order(self) -> Order? {
  if @now % ticks_per_season == 0 { @order_due_this_winter() } else { none }
}

// Of several reasons, it gives the one that lasts longest.
pub fn Workshop.mill_refusal(self, customer: Customer) -> MillRefusal? {
  spec open = @order_book.find(customer) is some(found) and found.is_open()
  spec cost = if @order_book.find(customer) is some(found) { mill_cost(found) } else { 0 }
  spec has_mill = calendar.year_at(@now) >= 1887
  claim (result is none)
    == (open
      and @outcome() is none
      and not customer.is_hand_knitted
      and has_mill
      and cost <= @books.purse)
  claim match result {
    none => true
    some(:not_open) => not open
    some(:story_is_over) => @outcome() is not none
    some(:is_hand_knitted) => customer.is_hand_knitted
    some(:no_mill_yet) => not has_mill
    some(:cannot_pay(asked)) => asked == cost and cost > @books.purse
  }

  order = @order_book.find(customer) else return :not_open
  if not order.is_open() { return :not_open }
  if @outcome() is not none { return :story_is_over }

  // The mill has only machines, and no machine ever works on a hand-knitted sock.
  if customer.is_hand_knitted { return :is_hand_knitted }
  if @year() < history.first_mill_year { return :no_mill_yet }
  if order.batch_cost() > @books.purse { :cannot_pay(order.batch_cost()) } else { none }
}

// Pays the mill to deliver a batch of a customer's order, unless there's a reason to refuse.
pub fn Workshop.send_to_mill(edit self, customer: Customer) {
  // It never brings money in, and never puts the workshop in debt, or deeper in it.
  claim min(0, old @books.purse) <= @books.purse <= old @books.purse

  // The mill's machines never knit for a hand-knitted order, and a closed order never changes.
  claim every at, was in old @order_book.orders {
    if was.customer.is_hand_knitted or not was.is_open() { @order_book.orders[at] == was }
  }

  claim if old @mill_refusal(customer) is none and old @order_book.find(customer) is some(was) {
    @order_book.has_had_from_mill(old @order_book, customer, mill_pairs(was))
      and @books.has_paid_mill(old @books, mill_cost(was))
  } else {
    identical(self, old self)
  }

  claim identical(self, Workshop {
    ..old self,
    books: @books,
    order_book: @order_book,
    chronicle: @chronicle,
  })

  order = copy (@order_book.find(customer) else return)
  if @mill_refusal(customer) is not none { return }
  @books.pay(:mill, order.batch_cost())
  if @order_book.deliver_from_mill(customer).is_filled() {
    @chronicle.push(Entry { tick: @now, news: :filled(customer) })
  }
}

// Moves time on by one tick, unless the workshop's story is over.
pub fn Workshop.tick(edit self) {
  claim if old @outcome() is not none {
    identical(self, old self)
  } else {
    @now == old @now + 1
      and treats_skills_fairly(old @floor, old @crew, @crew, @now)
      and retires_on_time(old @crew, @crew, @now)
  }

  claim @floor.follows(old @floor, @now)
  claim loses_no_sock(old @floor, @floor, @crew, @machines, @now)
  claim treats_orders_fairly(old @floor, old @order_book, @order_book, @now)
  claim never uses Books.sell_pair except [Workshop.sell]
  claim never uses Market.add_pair except [Workshop.sell]
  claim never uses OrderBook.deliver except [Workshop.sell]
  claim never uses Books.pay except [Workshop.work, Workshop.close_season, Workshop.pay_forfeits]
  claim before Workshop.sell(_, design, _) { (old @floor).is_finishing(design) }

  if @outcome() is not none { return }
  @now += 1
  var news = List<News>()
  finished = @work(edit news)
  spec worked = self
  for sold, design in finished {
    invariant @books.sales() == worked.books.sales() + sold
    invariant treats_orders_fairly(old @floor, old @order_book, @order_book, old @now)

    @sell(design, edit news)
  }

  if @now % ticks_per_season == 0 { @close_season() }
  if @now % ticks_per_year == 0 {
    @pay_forfeits(edit news)
    @close_year(edit news)
  }

  for item in take news { @chronicle.push(Entry { tick: @now, news: item }) }
}

// One tick of knitting and teaching. Returns the designs of the pairs that were finished.
fn Workshop.work(edit self, edit news: List<News>) -> List<Design> {
  claim @now == old @now and @machines == old @machines and @order_book == old @order_book
  claim result.size == @floor.pairs_made - old @floor.pairs_made
  claim every design in result { (old @floor).is_finishing(design) }
  claim @books.sales() == old @books.sales() and @books.purse <= old @books.purse
  claim treats_skills_fairly(old @floor, old @crew, @crew, @now)
  claim retires_on_time(old @crew, @crew, @now)
  claim jobs.went_in_turn(old @floor, @floor, @crew, @machines)
  claim @floor.follows(old @floor, @now)
  claim loses_no_sock(old @floor, @floor, @crew, @machines, @now)

  finished = knit(edit @floor, edit @crew, edit @books, @machines, @now)
  spec knitted = @floor
  prove every _, held in old @floor.in_hand {
    knitted.holds_what_follows(held, @now) or held.step == :toe
  }

  teach(edit @crew, @now, edit news)
  prove if @now % ticks_per_season != 0 { treats_skills_fairly(old @floor, old @crew, @crew, @now) }
  if @now % ticks_per_season == 0 {
    grow_older(edit @crew, edit @floor, @now, edit news)
    prove treats_skills_fairly(old @floor, old @crew, @crew, @now)
  }

  if not jobs.can_knit_fancy_legs(@crew, @machines) { @mix = 0 }
  unraveling.unravel_hopeless(edit @floor, @crew, @machines, @now)

  // Unraveling is the only way in which a sock has left the floor since the knitting.
  prove every sock: Sock {
    if knitted.holds(sock) {
      @floor.holds(sock) or is_beyond_saving(sock, @crew, @machines)
    }
  }

  // Jobs are shared out last, so that a sock that was put down in this tick keeps its turn.
  workable = workable_orders(@order_book, @crew, @machines, calendar.year_at(@now))
  @books.pay(:wool, wool_per_pair * new_pairs.fill(edit @floor, workable, finished, @mix, @now))

  // Nobody has been given a job so far, so every new one is one that share_out gives in turn.
  prove every worker, held in @floor.in_hand { (old @floor).is_at_job(worker, held) }
  jobs.share_out(edit @floor, @crew, @machines)

  finished
}

// Everyone who has a sock works on it. Returns the designs of the pairs that were finished.
fn knit(
  edit floor: Floor,
  edit crew: Crew,
  edit books: Books,
  machines: Machines,
  now: Size,
) -> List<Design> {
  proved require jobs.is_shared_out(floor, crew, machines)
  claim has_practiced(jobs.workers, old floor, old crew, crew, now)
  claim result.size == floor.pairs_made - old floor.pairs_made
  claim every design in result { (old floor).is_finishing(design) }
  claim books.sales() == old books.sales() and books.purse == old books.purse
  claim floor.follows(old floor, now) and floor.socks_begun == old floor.socks_begun
  claim every sock in old floor.waiting { floor.waiting.has(sock) }
  claim every worker, held in old floor.in_hand { floor.has_kept(worker, held, now) }
  claim every worker, held in floor.in_hand { (old floor).is_at_job(worker, held) }
  claim crew.has_gained_no_step(old crew) and crew.has_same_seats_as(old crew)
  claim if (old crew).has_able_teachers() { crew.has_able_teachers() }

  var finished = List<Design>()
  for at, worker in jobs.workers {
    invariant has_practiced(jobs.workers[..at], old floor, old crew, crew, now)
    invariant floor.follows(old floor, now) and floor.socks_begun == old floor.socks_begun
    invariant every sock in old floor.waiting { floor.waiting.has(sock) }
    invariant every other, held in old floor.in_hand { floor.has_kept(other, held, now) }
    invariant every other in jobs.workers[at..] {
      floor.in_hand.get(other) == old floor.in_hand.get(other)
    }

    step = floor.in_hand.get(worker)?.step else continue
    stitches = jobs.stitches_per_tick(crew, machines, worker, step)
    if floor.work(worker, stitches, now) is some(pair) { finished.push(pair.left.design) }
    if worker is :knitter(chair) {
      crew.practice(chair, step, now)
      books.note_handwork(step)
    }
  }

  finished
}

fn teach(edit crew: Crew, now: Size, edit news: List<News>) {
  proved require crew.has_able_teachers()
  claim crew.has_gained_no_step(old crew)
  claim crew.has_able_teachers() and crew.has_just_taught(now)
  claim has_had_lessons(chair_count, old crew, crew, now)

  for chair in 0..chair_count {
    invariant has_had_lessons(chair, old crew, crew, now)

    crew.give_lesson(chair, now, edit news)
  }
}

// Skills fade, and anyone who retires leaves their sock on the pile.
fn grow_older(edit crew: Crew, edit floor: Floor, now: Size, edit news: List<News>) {
  proved require crew.has_able_teachers() and crew.has_just_taught(now)
  claim crew.has_able_teachers()
  claim has_grown_older(chair_count, old crew, crew, now)
  claim floor.has_same_socks_as(old floor)
  claim every worker, held in floor.in_hand { old floor.in_hand.get(worker) == held }
  claim crew.has_gained_no_step(old crew)

  crew.pass_season(now, edit news)
  for chair in 0..chair_count {
    invariant has_grown_older(chair, old crew, crew, now)

    person = copy crew.knitters[chair].person
    crew.retire_if_due(chair, now, edit news)
    if crew.knitters[chair].person != person { floor.put_down(:knitter(chair)) }
  }
}

// The open orders whose socks can still be made, apart from any that falls due in this very tick.
fn workable_orders(book: OrderBook, crew: Crew, machines: Machines, year: Int) -> List<Order> {
  book.orders.filter(order => {
    order.is_open()
      and not order.is_overdue(year)
      and jobs.missing_steps(crew, machines, order.customer.design()).is_empty()
  })
}

// A pair goes to the open order that it matches, or else to the stalls.
fn Workshop.sell(edit self, design: Design, edit news: List<News>) {
  spec is_ordered = any order in old @order_book.orders {
    order.is_open() and order.customer.design() == design
  }

  claim @books.sales() == old @books.sales() + 1
  claim if is_ordered {
    @market == old @market and any at, order in old @order_book.orders {
      order.is_open()
        and order.customer.design() == design
        and @order_book.has_delivered_to(old @order_book, at)
        and @books.purse == old @books.purse + order.customer.price
    }
  } else {
    @books.purse == old @books.purse + old @price(design.style)
      and @market.has_gained(old @market, design.style, 1)
      and @order_book == old @order_book
  }

  claim identical(self, Workshop {
    ..old self,
    books: @books,
    market: @market,
    order_book: @order_book,
    latest_sales: @latest_sales,
  })

  taker = @order_book.deliver(design)
  price = taker?.customer.price else @price(design.style)
  @books.sell_pair(design.style, price)
  match taker {
    some(order) => if order.is_filled() { news.push(:filled(order.customer)) }
    none => @market.add_pair(design.style)
  }

  @latest_sales.push(Sale { number: @books.pairs_sold(), design, price, customer: taker?.customer })
  if @latest_sales.size > sales_remembered { @latest_sales.remove(0) }
}

fn Workshop.close_season(edit self) {
  claim @books.sales() == old @books.sales() and @books.purse < old @books.purse
  claim identical(self, Workshop { ..old self, books: @books, market: @market })

  @books.pay(:wages, @wages_per_season())
  @books.pay(:upkeep, @machines.upkeep_per_season())
  @market.pass_season()
}

// The clock already shows the new year, but the old one's account is still open.
fn Workshop.pay_forfeits(edit self, edit news: List<News>) {
  claim @books.sales() == old @books.sales() and @books.purse <= old @books.purse
  claim identical(self, Workshop { ..old self, books: @books, order_book: @order_book })
  claim @order_book.has_closed_overdue(old @order_book, @year())

  spec owed =
    (old @order_book.orders).filter(order => order.is_overdue(old @year())).sum(cost_of_missing)
  claim @books.purse == old @books.purse - owed
  claim @books.current.forfeits == old @books.current.forfeits + owed

  for order in @order_book.close_overdue(@year()) {
    @books.pay(:forfeits, order.forfeit())
    news.push(:missed(order.customer, order.missing()))
  }
}

fn Workshop.close_year(edit self, edit news: List<News>) {
  claim @books.sales() == old @books.sales() and @books.purse == old @books.purse
  claim balance(@books.current) == 0
  claim identical(self, Workshop { ..old self, books: @books })

  @books.close_year(@closing_price(:plain), @closing_price(:fancy))
  if @era().from == @year() { news.push(:new_era) }
}

// The clock already shows the new year, which may bring a new era.
fn Workshop.closing_price(self, style: Style) -> Int {
  @market.price(style, history.era_in(@books.current.year), @machines.count_for(style))
}
