// The orders that the workshop has accepted, and how far each has got.
import json { Json }

import ./customers { Customer }

pub data Order { key customer: Customer }

pub type OrderBook { pub readonly orders: List<Order> = [] }
  // No offer is accepted twice.
  // allow(slow-guard): there are only ten customers.
  claim every later in 0..@orders.size {
    every earlier in 0..later { @orders[earlier].customer != @orders[later].customer }
  }

pub OrderBook is Json

pub fn OrderBook.new() -> OrderBook { OrderBook {} }

pub fn OrderBook.has(self, customer: Customer) -> Bool {
  claim result == any order in @orders { order.customer == customer }

  @orders.any(order => order.customer == customer)
}

pub fn OrderBook.add(edit self, customer: Customer) {
  proved require not @has(customer)
  claim @orders == old @orders + [Order { customer }]

  @orders.push(Order { customer })
}
