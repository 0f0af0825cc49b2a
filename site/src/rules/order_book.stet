// The orders that the workshop has accepted, and how far each has got.
import json { Json }

import ./customers { Customer }
import ./sock { Design }

// No pair is forfeited until the order closes, and then every missing one is.
pub data Order { key customer: Customer, delivered: Size = 0, forfeited: Size = 0 }
  where delivered <= customer.pairs and (forfeited == 0 or forfeited == customer.pairs - delivered)

pub fn Order.is_filled(self) -> Bool { @delivered == @customer.pairs }

pub fn Order.is_open(self) -> Bool {
  // Once it's closed, its deliveries and forfeited pairs add up to exactly what it asked.
  claim (not result) == (@delivered + @forfeited == @customer.pairs)

  not @is_filled() and @forfeited == 0
}

pub fn Order.is_overdue(self, year: Int) -> Bool { @is_open() and @customer.due < year }

pub fn Order.missing(self) -> Size { @customer.pairs - @delivered }

// What it costs if no more pairs are delivered.
pub fn Order.forfeit(self) -> Int {
  claim result >= 0

  @missing() * @customer.price
}

pub type OrderBook { pub readonly orders: List<Order> = [] }
  // No offer is accepted twice.
  // allow(slow-guard): there are only ten customers.
  claim every later in 0..@orders.size {
    every earlier in 0..later { @orders[earlier].customer != @orders[later].customer }
  }

// The order at this place has had one more pair, and nothing else has changed.
pub spec fn OrderBook.has_delivered_to(self, before: OrderBook, place: Int) -> Bool {
  @orders.size == before.orders.size and every at, was in before.orders {
    @orders[at].customer == was.customer
      and @orders[at].forfeited == was.forfeited
      and @orders[at].delivered == was.delivered + if at == place { 1 } else { 0 }
  }
}

// Each order that was open and due before this year has forfeited its missing pairs, and nothing
// else has changed.
pub spec fn OrderBook.has_closed_overdue(self, before: OrderBook, year: Int) -> Bool {
  @orders.size == before.orders.size and every at, was in before.orders {
    falls_due = was.is_open() and was.customer.due < year
    @orders[at].customer == was.customer
      and @orders[at].delivered == was.delivered
      and @orders[at].forfeited
        == if falls_due { was.customer.pairs - was.delivered } else { was.forfeited }
  }
}

pub OrderBook is Json

pub fn OrderBook.new() -> OrderBook { OrderBook {} }

pub fn OrderBook.has(self, customer: Customer) -> Bool {
  claim result == any order in @orders { order.customer == customer }

  @orders.any(order => order.customer == customer)
}

pub fn OrderBook.add(edit self, customer: Customer) {
  proved require not @has(customer)
  claim @orders == old @orders + [Order { customer }]

  @orders.push(Order { customer })
}

// Gives a finished pair to the open order that it matches, if any, and returns that order.
pub fn OrderBook.deliver(edit self, design: Design) -> Order? {
  at = try @orders.find_where(order => order.is_open() and order.customer.design() == design)
  @orders[at] = Order { ..@orders[at], delivered: @orders[at].delivered + 1 }
  @orders[at]
}

// Closes the unfilled orders that were due before this year, and returns them.
pub fn OrderBook.close_overdue(edit self, year: Int) -> List<Order> {
  claim @has_closed_overdue(old self, year)
  claim result == (old @orders).filter(order => order.is_overdue(year))

  missed = @orders.filter(order => order.is_overdue(year))
  @orders = @orders.map(order => {
    if order.is_overdue(year) { Order { ..order, forfeited: order.missing() } } else { order }
  })

  missed
}
