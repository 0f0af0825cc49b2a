// The orders that the workshop has accepted, and how far each has got.
import json { Json }

import ./customers { Customer }
import ./sock { Design }

pub const pairs_per_batch = 5

// No pair is forfeited until the order closes, and then every missing one is.
pub data Order {
  key customer: Customer,
  // The workshop's own pairs.
  delivered: Size = 0,
  from_mill: Size = 0,
  forfeited: Size = 0,
}
  where delivered + from_mill <= customer.pairs
    and (forfeited == 0 or forfeited == customer.pairs - delivered - from_mill)

// The pairs that the customer has had, whoever knitted them.
pub fn Order.received(self) -> Size { @delivered + @from_mill }

pub fn Order.is_filled(self) -> Bool { @received() == @customer.pairs }

pub fn Order.is_open(self) -> Bool {
  // Once it's closed, the workshop's deliveries, the mill's and the forfeited pairs add up to
  // exactly what it asked.
  claim (not result) == (@delivered + @from_mill + @forfeited == @customer.pairs)

  not @is_filled() and @forfeited == 0
}

pub fn Order.is_overdue(self, year: Int) -> Bool { @is_open() and @customer.due < year }

pub fn Order.missing(self) -> Size { @customer.pairs - @received() }

// What it costs if no more pairs are delivered.
pub fn Order.forfeit(self) -> Int {
  claim result >= 0

  @missing() * @customer.price
}

// The pairs that would go to the mill next.
pub fn Order.batch(self) -> Size { min(pairs_per_batch, @missing()) }

pub fn Order.batch_cost(self) -> Int { @batch() * (@customer.price / 2) }

pub type OrderBook { pub readonly orders: List<Order> = [] }
  // No offer is accepted twice.
  // allow(slow-guard): there are only ten customers.
  claim every later in 0..@orders.size {
    every earlier in 0..later { @orders[earlier].customer != @orders[later].customer }
  }

// The order at this place has had one more pair, and nothing else has changed.
pub spec fn OrderBook.has_delivered_to(self, before: OrderBook, place: Int) -> Bool {
  @orders.size == before.orders.size and every at, was in before.orders {
    @orders[at].customer == was.customer
      and @orders[at].forfeited == was.forfeited
      and @orders[at].from_mill == was.from_mill
      and @orders[at].delivered == was.delivered + if at == place { 1 } else { 0 }
  }
}

// This customer's order has had this many more pairs from the mill, and nothing else has changed.
pub spec fn OrderBook.has_had_from_mill(
  self,
  before: OrderBook,
  customer: Customer,
  pairs: Int,
) -> Bool {
  @orders.size == before.orders.size and every at, was in before.orders {
    @orders[at].customer == was.customer
      and @orders[at].delivered == was.delivered
      and @orders[at].forfeited == was.forfeited
      and @orders[at].from_mill == was.from_mill + if was.customer == customer { pairs } else { 0 }
  }
}

// Each order that was open and due before this year has forfeited its missing pairs, and nothing
// else has changed.
pub spec fn OrderBook.has_closed_overdue(self, before: OrderBook, year: Int) -> Bool {
  @orders.size == before.orders.size and every at, was in before.orders {
    falls_due = was.is_open() and was.customer.due < year
    @orders[at].customer == was.customer
      and @orders[at].delivered == was.delivered
      and @orders[at].from_mill == was.from_mill
      and @orders[at].forfeited
        == if falls_due {
          was.customer.pairs - was.delivered - was.from_mill
        } else {
          was.forfeited
        }
  }
}

pub OrderBook is Json

pub fn OrderBook.new() -> OrderBook { OrderBook {} }

pub fn OrderBook.has(self, customer: Customer) -> Bool {
  claim result == any order in @orders { order.customer == customer }

  @orders.any(order => order.customer == customer)
}

pub fn OrderBook.find(self, customer: Customer) -> Order? {
  claim (result is none) == not @has(customer)
  claim every order in @orders { (result == order) == (order.customer == customer) }

  @orders.first_where(order => order.customer == customer)
}

pub fn OrderBook.add(edit self, customer: Customer) {
  proved require not @has(customer)
  claim @orders == old @orders + [Order { customer }]

  @orders.push(Order { customer })
}

// Gives a finished pair to the open order that it matches, if any, and returns that order.
pub fn OrderBook.deliver(edit self, design: Design) -> Order? {
  at = try @orders.find_where(order => order.is_open() and order.customer.design() == design)
  @orders[at] = Order { ..@orders[at], delivered: @orders[at].delivered + 1 }
  @orders[at]
}

// Gives a customer's open order its next batch from the mill, and returns that order.
pub fn OrderBook.deliver_from_mill(edit self, customer: Customer) -> Order {
  at = @orders.find_where(order => order.customer == customer) else panic("there's no such order")
  @orders[at] = Order { ..@orders[at], from_mill: @orders[at].from_mill + @orders[at].batch() }
  @orders[at]
}

// Closes the unfilled orders that were due before this year, and returns them.
pub fn OrderBook.close_overdue(edit self, year: Int) -> List<Order> {
  claim @has_closed_overdue(old self, year)
  claim result == (old @orders).filter(order => order.is_overdue(year))

  missed = @orders.filter(order => order.is_overdue(year))
  @orders = @orders.map(order => {
    if order.is_overdue(year) { Order { ..order, forfeited: order.missing() } } else { order }
  })

  missed
}
