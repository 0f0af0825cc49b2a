// Questions about offers, orders and the mill: what's on offer, what's due and what would be
// refused.
part of workshop

// Why an order can't be accepted.
pub type Refusal = not_on_offer | story_is_over | cannot_make(missing: List<Step>)

// Why no pairs can be sent to the mill.
pub type MillRefusal =
  | not_open
  | story_is_over
  | is_hand_knitted
  | no_mill_yet
  | cannot_pay(cost: Int)

// This year's offer, until it's accepted.
pub fn Workshop.offer(self) -> Customer? {
  claim every customer: Customer {
    (result == customer)
      == (customer.offered == calendar.year_at(@now) and not @order_book.has(customer))
  }

  customer = try customers.offering_in(@year())
  if @order_book.has(customer) { none } else { customer }
}

// The offer that has arrived at this very tick, unless the story has ended with it.
pub fn Workshop.new_offer(self) -> Customer? {
  if @now % ticks_per_year == 0 and @outcome() is none { @offer() } else { none }
}

pub fn Workshop.refusal(self, customer: Customer) -> Refusal? {
  spec can_make = every step: Step {
    not jobs.is_missing(@crew, @machines, customer.design(), step)
  }

  claim (result is none) == (@offer() == customer and @outcome() is none and can_make)
  claim if result == :not_on_offer { @offer() != customer }
  claim if result == :story_is_over { @outcome() is not none }
  claim if result is some(:cannot_make(steps)) {
    every step: Step {
      steps.has(step) == jobs.is_missing(@crew, @machines, customer.design(), step)
    }
  }

  if @offer() != customer { return :not_on_offer }
  if @outcome() is not none { return :story_is_over }
  missing = jobs.missing_steps(@crew, @machines, customer.design())
  if missing.is_empty() { none } else { :cannot_make(missing) }
}

// The order that's still open in the winter of its due year, unless the story is over.
pub fn Workshop.order_due_this_winter(self) -> Order? {
  if @outcome() is not none or calendar.season_at(@now) != :winter { return none }
  @order_book.orders.first_where(order => order.is_open() and order.customer.due == @year())
}

// That order, if the winter has begun at this very tick.
pub fn Workshop.newly_due_order(self) -> Order? {
  if @now % ticks_per_season == 0 { @order_due_this_winter() } else { none }
}

// Of several reasons, it gives the one that lasts longest.
pub fn Workshop.mill_refusal(self, customer: Customer) -> MillRefusal? {
  spec open = @order_book.find(customer) is some(found) and found.is_open()
  spec cost = if @order_book.find(customer) is some(found) { mill_cost(found) } else { 0 }
  spec has_mill = calendar.year_at(@now) >= 1887
  claim (result is none)
    == (open
      and @outcome() is none
      and not customer.is_hand_knitted
      and has_mill
      and cost <= @books.purse)
  claim match result {
    none => true
    some(:not_open) => not open
    some(:story_is_over) => @outcome() is not none
    some(:is_hand_knitted) => customer.is_hand_knitted
    some(:no_mill_yet) => not has_mill
    some(:cannot_pay(asked)) => asked == cost and cost > @books.purse
  }

  order = @order_book.find(customer) else return :not_open
  if not order.is_open() { return :not_open }
  if @outcome() is not none { return :story_is_over }

  // The mill has only machines, and no machine ever works on a hand-knitted sock.
  if customer.is_hand_knitted { return :is_hand_knitted }
  if @year() < history.first_mill_year { return :no_mill_yet }
  if order.batch_cost() > @books.purse { :cannot_pay(order.batch_cost()) } else { none }
}
