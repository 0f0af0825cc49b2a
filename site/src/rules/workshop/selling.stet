// What a pair fetches, and who gets it.
part of workshop

const sales_remembered = 5

pub fn Workshop.price(self, style: Style) -> Int {
  // Every machine that's bought counts against plain socks, and only the last frame against fancy.
  spec bought = @machines.mark(:cuff)
    + @machines.mark(:leg)
    + @machines.mark(:heel)
    + @machines.mark(:foot)
    + @machines.mark(:toe)
  spec counted = if style == :plain { bought } else if @machines.mark(:leg) == 3 { 1 } else { 0 }
  claim result == @market.price(style, history.era_in(calendar.year_at(@now)), counted)

  @market.price(style, @era(), @machines.count_for(style))
}

// A pair goes to the open order that it matches, or else to the stalls.
fn Workshop.sell(edit self, design: Design, edit news: List<News>) {
  spec is_ordered = any order in old @order_book.orders {
    order.is_open() and order.customer.design() == design
  }

  claim @books.sales() == old @books.sales() + 1
  claim if is_ordered {
    @market == old @market and any at, order in old @order_book.orders {
      order.is_open()
        and order.customer.design() == design
        and @order_book.has_delivered_to(old @order_book, at)
        and @books.purse == old @books.purse + order.customer.price
    }
  } else {
    @books.purse == old @books.purse + old @price(design.style)
      and @market.has_gained(old @market, design.style, 1)
      and @order_book == old @order_book
  }

  claim identical(self, Workshop {
    ..old self,
    books: @books,
    market: @market,
    order_book: @order_book,
    latest_sales: @latest_sales,
  })

  taker = @order_book.deliver(design)
  price = taker?.customer.price else @price(design.style)
  @books.sell_pair(design.style, price)
  match taker {
    some(order) => if order.is_filled() { news.push(:filled(order.customer)) }
    none => @market.add_pair(design.style)
  }

  @latest_sales.push(Sale { number: @books.pairs_sold(), design, price, customer: taker?.customer })
  if @latest_sales.size > sales_remembered { @latest_sales.remove(0) }
}
