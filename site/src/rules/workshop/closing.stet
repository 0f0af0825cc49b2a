// What happens as a season or a year ends.
part of workshop

pub fn Workshop.wages_per_season(self) -> Int { chair_count * history.wage_in(@books.current.year) }

fn Workshop.close_season(edit self) {
  claim @books.sales() == old @books.sales() and @books.purse < old @books.purse
  claim identical(self, Workshop { ..old self, books: @books, market: @market })

  @books.pay(:wages, @wages_per_season())
  @books.pay(:upkeep, @machines.upkeep_per_season())
  @market.pass_season()
}

// The clock already shows the new year, but the old one's account is still open.
fn Workshop.pay_forfeits(edit self, edit news: List<News>) {
  claim @books.sales() == old @books.sales() and @books.purse <= old @books.purse
  claim identical(self, Workshop { ..old self, books: @books, order_book: @order_book })
  claim @order_book.has_closed_overdue(old @order_book, @year())

  spec owed =
    (old @order_book.orders).filter(order => order.is_overdue(old @year())).sum(cost_of_missing)
  claim @books.purse == old @books.purse - owed
  claim @books.current.forfeits == old @books.current.forfeits + owed

  for order in @order_book.close_overdue(@year()) {
    @books.pay(:forfeits, order.forfeit())
    news.push(:missed(order.customer, order.missing()))
  }
}

fn Workshop.close_year(edit self, edit news: List<News>) {
  claim @books.sales() == old @books.sales() and @books.purse == old @books.purse
  claim balance(@books.current) == 0
  claim identical(self, Workshop { ..old self, books: @books })

  @books.close_year(@closing_price(:plain), @closing_price(:fancy))
  if @era().from == @year() { news.push(:new_era) }
}

// The clock already shows the new year, which may bring a new era.
fn Workshop.closing_price(self, style: Style) -> Int {
  @market.price(style, history.era_in(@books.current.year), @machines.count_for(style))
}
