// The customers, and what each of them wants. They're the same in every game.
import ./sock { Design, Style, Yarn }

// An offer stands for the year in which it's made, and an order falls due at the end of its year.
pub table Customer | title: Str | offered: Int | due: Int | pairs: Size | style: Style | yarn: Yarn
    | is_hand_knitted: Bool | price: Size {
  vicar       | "The vicar"           | 1881 | 1883 | 6   | :plain | :moss    | false | 50
  school      | "The school"          | 1884 | 1888 | 60  | :plain | :indigo  | false | 40
  hall        | "The Hall"            | 1885 | 1887 | 6   | :fancy | :heather | true  | 120
  cyclists    | "The cyclists"        | 1893 | 1896 | 30  | :fancy | :mustard | false | 80
  railway     | "The railway"         | 1898 | 1901 | 100 | :plain | :indigo  | false | 40
  bond_street | "Bond Street"         | 1903 | 1906 | 10  | :fancy | :madder  | true  | 200
  colliery    | "The colliery"        | 1908 | 1911 | 100 | :plain | :heather | false | 40
  army        | "The army"            | 1914 | 1917 | 130 | :plain | :moss    | false | 50
  store       | "The store"           | 1921 | 1927 | 120 | :fancy | :mustard | false | 60
  tailor      | "The Prince's tailor" | 1922 | 1925 | 10  | :fancy | :indigo  | true  | 350
}

// A hand-knitted pair that reaches the stalls counts as fancy.
claim every customer: Customer { customer.style == :fancy or not customer.is_hand_knitted }

// The mill charges half the price, which never needs rounding.
claim every customer: Customer { customer.price % 2 == 0 }

// There are no ties to break: two offers never share a year, and two orders never fall due together
// or want the same socks at the same time.
claim every first: Customer {
  every second: Customer {
    if Int(first) < Int(second) {
      first.offered < second.offered
        and first.due != second.due
        and (first.design() != second.design() or first.due < second.offered)
    }
  }
}

pub fn Customer.design(self) -> Design {
  Design { style: @style, yarn: @yarn, is_hand_knitted: @is_hand_knitted }
}

pub fn offering_in(year: Int) -> Customer? {
  claim every customer: Customer { (result == customer) == (customer.offered == year) }

  Customer.all.first_where(customer => customer.offered == year)
}
