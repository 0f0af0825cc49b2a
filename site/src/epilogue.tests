import ./rules/calendar { start_of }
import ./rules/floor { chairs }
import ./rules/forging { with_purse }
import ./rules/players { Player, eager, run_until }
import ./rules/samples { in_1930_with, school_at }

fn told(player: Player) -> Text {
  shop = player.play_until(1930)
  outcome = shop.outcome() else panic("the game didn't end")
  "{title(outcome, shop)}. {story(outcome, shop)}"
}

expect [-1, 0, 5999, 10_000].map(purse => standing(purse).text())
  == ["Hanging by a thread", "Making ends meet", "A going concern", "The best socks in England"]

test "a workshop that lasts is told who still turns the heel, and what has been forgotten" {
  expect told(Player { heel_turners: 2, mix: 2 })
    == "Making ends meet. Peggy and Stanley can still turn a heel. It came down from Hannah to "
      + "Florrie to Peggy to Stanley. The village could still make a whole sock by hand."
  expect told(Player { heel_turners: 6, mix: 0, best_mark: 3 }).ends_with(
    "But nobody remembers how to rib a cuff, knit a leg or seam a toe without a machine."
  )
}

expect told(Player { heel_turners: 2, mix: 0 })
  == "The bank shuts the door. The workshop owed £288. Edith and Florrie can still turn a heel, "
    + "but only for the family now."

test "in 1930 a workshop lasts unless the bank has shut it, and its story gives any debt" {
  purse = each(-1000, -250, -125, 0, 2000, 10_000) + each(-1, 0, 1)
  shop = in_1930_with(purse)
  outcome = shop.outcome() else panic("the game didn't end")
  expect outcome == if purse >= -250 { :endured } else { :bankrupt }
  sums = story(outcome, shop).words().list().filter(word => word.contains("£")).join(" ")
  expect sums == if purse < 0 { "£{(-purse).with_commas()}." } else { "" }
}

test "the ending counts the orders that were filled, and not those that were missed or left open" {
  some_missed = Player { accepts: [:vicar, :school, :cyclists] }.play_until(1930)
  expect some_missed.order_book.orders.size == 3
  expect orders_filled(some_missed) == "One order was filled."
  expect orders_filled(eager.play_until(1930)) == "10 orders were filled."
}

// The school's order has just forfeited £280.
test "a forfeit is blamed just when the bank would otherwise have let the workshop go on" {
  (purse, is_blamed) = each((-251, true), (-530, true), (-531, false))
  shop = with_purse(school_at(start_of(1889)), purse)
  blame = "The school's order was missed, and its forfeit of £280 was too much. "
  expect story(:bankrupt, shop)
    .starts_with("{if is_blamed { blame } else { "" }}The workshop owed £{-purse}.")
}

test "a forfeit that the workshop outlived isn't blamed when wages sink it" {
  var shop = with_purse(school_at(start_of(1889)), -250)
  expect shop.outcome() is none and shop.sunk_by() is none
  for chair in chairs { shop.assign(chair, :cuff) }
  run_until(edit shop, start_of(1890))
  expect shop.outcome() == :bankrupt and story(:bankrupt, shop).starts_with("The workshop owed")
}
