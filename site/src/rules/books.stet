// The purse, and an account of each year.
import ./calendar
import ./sock { Step, Style }

pub const opening_purse = 120

pub type Expense = wool | wages | upkeep | machines | mill | forfeits

pub data Account {
  year: Int,
  plain_pairs: Int = 0,
  fancy_pairs: Int = 0,
  takings: Int = 0,
  // Saves hold these three fields by name, and older ones have just the first, with its four sums.
  // So the two later expenses keep fields of their own, and `spent_on` reaches all six alike.
  expenses: [Int; 4] = [0; 4],
  paid_to_mill: Int = 0,
  forfeits: Int = 0,
  // The ticks that knitters spent on each step. Machines' time isn't counted.
  hand_ticks: [Int; 5] = [0; 5],
  // The prices at the year's end.
  plain_price: Int = 0,
  fancy_price: Int = 0,
}

pub fn Account.spent_on(self, expense: Expense) -> edit Int {
  match expense {
    :wool | :wages | :upkeep | :machines => @expenses[Int(expense)]
    :mill => @paid_to_mill
    :forfeits => @forfeits
  }
}

pub fn Account.costs(self) -> Int { @expenses.sum() + @paid_to_mill + @forfeits }

pub fn Account.profit(self) -> Int {
  claim result == balance(self)

  @takings - @costs()
}

pub fn Account.pairs(self) -> Int {
  claim result == sales_in(self)

  @plain_pairs + @fancy_pairs
}

// The percentage of the year's handwork that went on one step.
pub fn Account.hand_share(self, step: Step) -> Int {
  total = @hand_ticks.sum()
  if total <= 0 { 0 } else { (100 * @hand_ticks[Int(step)] + total / 2) / total }
}

// The purse when the workshop opened, and at the end of each of these years.
pub fn purses(accounts: [Account]) -> List<Int> {
  List.filled_by(
    accounts.size + 1,
    years => opening_purse + accounts[..years].sum(account => account.profit()),
  )
}

pub type Books {
  pub readonly purse: Int = opening_purse,
  pub readonly past: List<Account> = [],
  pub readonly current: Account = Account { year: calendar.first_year },
}
  // Every pound is accounted for.
  claim @purse == opening_purse + @past.sum(balance) + balance(@current)

pub spec fn balance(account: Account) -> Int {
  account.takings - account.expenses.sum() - account.paid_to_mill - account.forfeits
}

// Only the accounts are saved, so a saved purse can't disagree with them.
pub Books is StandIn {
  fn stand_in(self) -> List<Account> { @past + [@current] }

  fn from_stand_in(take past: List<Account>) -> Books? {
    current = try past.pop()
    var purse = opening_purse + current.profit()
    for account in past { purse += account.profit() }
    Books { purse, past, current }
  }
}

pub fn Books.new() -> Books { Books {} }

pub spec fn Books.sales(self) -> Int { @past.sum(sales_in) + sales_in(@current) }

spec fn sales_in(account: Account) -> Int { account.plain_pairs + account.fancy_pairs }

pub fn Books.pairs_sold(self) -> Int {
  claim result == @sales()

  @past.sum(account => account.pairs()) + @current.pairs()
}

pub fn Books.sell_pair(edit self, style: Style, price: Int) {
  claim @purse == old @purse + price and @sales() == old @sales() + 1

  match style {
    :plain => @current.plain_pairs += 1
    :fancy => @current.fancy_pairs += 1
  }

  @current.takings += price
  @purse += price
}

pub fn Books.pay(edit self, expense: Expense, amount: Int) {
  // Otherwise a payment could bring money in.
  proved require amount >= 0
  claim @purse == old @purse - amount and @past == old @past
  claim every kind: Expense {
    @current.spent_on(kind)
      == old @current.spent_on(kind) + if kind == expense { amount } else { 0 }
  }

  @current.spent_on(expense) += amount
  @purse -= amount
}

// This much has gone from the purse to the mill in this year's account, and nothing else has
// changed. It names the field, so that a slip in `spent_on` can't hide from it.
pub spec fn Books.has_paid_mill(self, before: Books, amount: Int) -> Bool {
  @purse == before.purse - amount
    and @past == before.past
    and @current.paid_to_mill == before.current.paid_to_mill + amount
    and @current == Account { ..before.current, paid_to_mill: @current.paid_to_mill }
}

pub fn Books.note_handwork(edit self, step: Step) { @current.hand_ticks[Int(step)] += 1 }

pub fn Books.close_year(edit self, plain_price: Int, fancy_price: Int) {
  @past.push(Account { ..@current, plain_price, fancy_price })
  @current = Account { year: @current.year + 1 }
}

test "a year's account is closed, and the purse carries over" {
  var books = Books()
  books.sell_pair(:plain, 30)
  books.sell_pair(:fancy, 50)
  books.pay(:wages, 64)
  books.pay(:wool, 4)
  for step in [Step.heel, :heel, :leg] { books.note_handwork(step) }
  books.close_year(29, 48)
  books.pay(:machines, 70)

  expect books.purse == 62 and books.pairs_sold() == 2
  expect books.past.map(account => (account.year, account.profit())) == [(1880, 12)]
  expect Step.all.map(step => books.past[0].hand_share(step)) == [0, 33, 67, 0, 0]
  expect purses(books.past) == [120, 132]
  expect (books.current.year, books.current.profit()) == (1881, -70)
}
