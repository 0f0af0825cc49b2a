// The orders that the workshop has accepted, and how far each has got.
import json { Json }

import ./customers { Customer }
import ./sock { Design }

// No pair is forfeited until the order closes, and then every missing one is.
pub data Order { key customer: Customer, delivered: Size = 0, forfeited: Size = 0 }
  where delivered <= customer.pairs and (forfeited == 0 or forfeited == customer.pairs - delivered)

pub fn Order.is_filled(self) -> Bool { @delivered == @customer.pairs }

pub fn Order.is_open(self) -> Bool { not @is_filled() and @forfeited == 0 }

pub fn Order.is_overdue(self, year: Int) -> Bool { @is_open() and @customer.due < year }

pub fn Order.missing(self) -> Size { @customer.pairs - @delivered }

// What it costs if no more pairs are delivered.
pub fn Order.forfeit(self) -> Int { @missing() * @customer.price }

pub type OrderBook { pub readonly orders: List<Order> = [] }
  // No offer is accepted twice.
  // allow(slow-guard): there are only ten customers.
  claim every later in 0..@orders.size {
    every earlier in 0..later { @orders[earlier].customer != @orders[later].customer }
  }

pub OrderBook is Json

pub fn OrderBook.new() -> OrderBook { OrderBook {} }

pub fn OrderBook.has(self, customer: Customer) -> Bool {
  claim result == any order in @orders { order.customer == customer }

  @orders.any(order => order.customer == customer)
}

pub fn OrderBook.add(edit self, customer: Customer) {
  proved require not @has(customer)
  claim @orders == old @orders + [Order { customer }]

  @orders.push(Order { customer })
}

// Gives a finished pair to the open order that it matches, if any, and returns that order.
pub fn OrderBook.deliver(edit self, design: Design) -> Order? {
  at = try @orders.find_where(order => order.is_open() and order.customer.design() == design)
  @orders[at] = Order { ..@orders[at], delivered: @orders[at].delivered + 1 }
  @orders[at]
}

// Closes the unfilled orders that were due before this year, and returns them.
pub fn OrderBook.close_overdue(edit self, year: Int) -> List<Order> {
  missed = @orders.filter(order => order.is_overdue(year))
  @orders = @orders.map(order => {
    if order.is_overdue(year) { Order { ..order, forfeited: order.missing() } } else { order }
  })

  missed
}
