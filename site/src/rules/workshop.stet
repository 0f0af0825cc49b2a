// The whole workshop, what's always true of it, and how its story ends. The parts in workshop/ have
// what the player can do to it, and how time passes there.
import json { Json }

import ./books { Account, Books, balance }
import ./calendar { ticks_per_season, ticks_per_year }
import ./crew { Crew }
import ./customers { Customer }
import ./floor { Chair, Floor, chair_count }
import ./history { Era }
import ./jobs
import ./machines { Machines, Model }
import ./market { Market }
import ./new_pairs { Mix }
import ./news { Entry, News }
import ./order_book { Order, OrderBook }
import ./promises {
  cost_of_missing, has_grown_older, has_had_lessons, has_practiced, is_beyond_saving, loses_no_sock,
  mill_cost, mill_pairs, retires_on_time, treats_orders_fairly, treats_skills_fairly,
}
import ./sock { Design, Sock, Step, Style }
import ./unraveling

part workshop/decisions, workshop/orders, workshop/tick, workshop/selling, workshop/closing

pub const wool_per_pair = 4
pub const credit_limit = 250

// A pair with no customer went to the stalls.
pub data Sale { key number: Int, design: Design, price: Int, customer: Customer? = none }

pub type Outcome = endured | lost(Step) | bankrupt

pub type Workshop {
  pub readonly now: Size = 0,
  pub readonly floor: Floor,
  pub readonly crew: Crew,
  pub readonly machines: Machines,
  pub readonly market: Market = Market {},
  pub readonly books: Books,
  pub readonly mix: Mix,
  pub readonly order_book: OrderBook = OrderBook(),
  pub readonly latest_sales: List<Sale> = [],
  pub readonly chronicle: List<Entry> = [],
}
  // Nobody works on a step that they don't know, or sits idle while they could be working.
  claim jobs.is_shared_out(@floor, @crew, @machines)
  // No machine ever works on a hand-knitted sock.
  claim every worker, held in @floor.in_hand {
    worker is :knitter(_) or not held.design.is_hand_knitted
  }
  // Every apprentice's teacher still has the skill.
  claim @crew.has_able_teachers()
  // A step that nobody knows stays lost, whatever the player does.
  claim every method {
    every step: Step {
      if @crew.knows(step) { old @crew.knows(step) }
    }
  }
  // Every job that's taken is the longest waiting one that the worker can do.
  claim every pub method { jobs.went_in_turn(old @floor, @floor, @crew, @machines) }
  // No decision of the player's changes a sock, a skill or the stalls. Only time does.
  claim every pub method except [tick] { @floor.has_same_socks_as(old @floor) }
  claim every pub method except [tick] { @crew.has_same_skills_as(old @crew) }
  claim every pub method except [tick] { @market == old @market and @now == old @now }
  // A decision changes nobody's duty but that of the knitter whom it's about.
  claim every pub method except [tick, assign, set_free] { @crew == old @crew }
  // Each pair is sold once, as it's finished, and nothing else brings money in.
  claim every pub method {
    pairs = @floor.pairs_made - old @floor.pairs_made
    @books.sales() == old @books.sales() + pairs and (pairs > 0 or @books.purse <= old @books.purse)
  }
  // A machine only ever arrives by being bought.
  claim every pub method except [buy] { @machines == old @machines }
  // No other decision changes an order, so accepting is final.
  claim every pub method except [tick, accept, send_to_mill] { @order_book == old @order_book }
  // A forfeit is only paid for an order that has fallen due. `tick` claims to pay nothing itself.
  claim every method except [tick, pay_forfeits] { Books.pay(expense: :forfeits) never called }
  // No order stays open after its due year.
  claim every pub method {
    if old @has_nothing_overdue() { @has_nothing_overdue() }
  }
  // However the story ends, and whatever is done afterward, the ledger explains the purse.
  claim every pub method {
    if old @has_whole_ledger_if_over() { @has_whole_ledger_if_over() }
  }

pub spec fn Workshop.has_whole_ledger_if_over(self) -> Bool {
  @outcome() is none or @books.purse == 120 + @ledger().sum(balance)
}

pub spec fn Workshop.has_nothing_overdue(self) -> Bool {
  every order in @order_book.orders {
    not order.is_open() or calendar.year_at(@now) <= order.customer.due
  }
}

pub Workshop is Json

pub fn Workshop.new() -> Workshop {
  claim result.machines == Machines() and result.order_book.orders.is_empty()

  (crew, machines, mix) = (Crew(), Machines(), Mix(1))
  var floor = new_pairs.opening_floor(mix)
  jobs.share_out(edit floor, crew, machines)
  Workshop { floor, crew, machines, books: Books(), mix }
}

pub fn Workshop.year(self) -> Int { calendar.year_at(@now) }

pub fn Workshop.era(self) -> read Era { history.era_in(@year()) }

// No machine does a heel or a foot, so no sock can be finished once either is lost.
pub fn Workshop.outcome(self) -> Outcome? {
  spec can_finish = @crew.knows(:heel) and @crew.knows(:foot)
  claim (result is none) == (can_finish and @books.purse >= -250 and calendar.year_at(@now) < 1930)
  claim if result == :endured { can_finish and @books.purse >= -250 }
  claim if result is some(:lost(step)) { not @crew.knows(step) }
  claim if result == :bankrupt { @books.purse < -250 }

  if not @crew.knows(:heel) { return :lost(:heel) }
  if not @crew.knows(:foot) { return :lost(:foot) }
  if @books.purse < -credit_limit { return :bankrupt }
  if @year() >= calendar.last_year { return :endured }
  none
}

// The order whose forfeit has sunk the workshop, if the bank would otherwise have let it go on.
pub fn Workshop.sunk_by(self) -> Order? {
  if @outcome() != :bankrupt { return none }
  @order_book.orders.first_where(order => {
    @now == calendar.start_of(order.customer.due + 1)
      and @books.purse + order.forfeit() >= -credit_limit
  })
}

// The year that the story ended partway through, if it did.
pub fn Workshop.part_year(self) -> Int? {
  if @outcome() is not none and @now % ticks_per_year != 0 { @books.current.year } else { none }
}

// The account of each whole year, and of any part year.
pub fn Workshop.ledger(self) -> List<Account> {
  if @part_year() is none { @books.past } else { @books.past + [@books.current] }
}
