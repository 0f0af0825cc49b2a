// How the workshop's story ended, in words.
import ./rules/lineage
import ./rules/sock { Step }
import ./rules/workshop { Outcome, Workshop }
import ./telling
import ./words { listed, pounds }

pub fn title(outcome: Outcome, shop: Workshop) -> Text {
  match outcome {
    :endured => standing(shop.books.purse)
    :lost(step) => "Nobody can {step.verb}"
    :bankrupt => "The bank shuts the door"
  }
}

table standing(purse: Int) -> Str {
  ..0            => "Hanging by a thread"
  0..2000        => "Making ends meet"
  2000..6000     => "A going concern"
  6000..10_000   => "The pride of the valley"
  10_000..22_000 => "The best socks in England"
  else           => "By royal appointment"
}

pub fn story(outcome: Outcome, shop: Workshop) -> Text {
  match outcome {
    :endured => debt(shop.books.purse)
      + "{heel_turners(shop)} can still turn a heel. {descent(shop)} {lost_arts(shop)}"
    :lost(:heel) => {
      last = lineage.heel_spans(shop.chronicle).max_by(span => span.until else 0)
      "{last?.person.full_name() else "Somebody"} was the last who knew. {left_waiting(shop, :heel)}"
    }
    :lost(step) => "It was the easy part, so nobody kept it up. {left_waiting(shop, step)}"
    :bankrupt => fatal_forfeit(shop)
      + "The workshop owed {pounds(-shop.books.purse)}. {heel_turners(shop)} can still "
      + "turn a heel, but only for the family now."
  }
}

pub fn orders_filled(shop: Workshop) -> Text {
  match shop.order_book.orders.count(order => order.is_filled()) {
    0 => "No order was filled."
    1 => "One order was filled."
    count => "{count} orders were filled."
  }
}

fn fatal_forfeit(shop: Workshop) -> Text {
  order = shop.sunk_by() else return ""
  "{telling.order_from(order.customer)} was missed, and its forfeit of {pounds(order.forfeit())} was too much. "
}

fn debt(purse: Int) -> Text {
  if purse < 0 {
    "The workshop is still open, though it owes {pounds(-purse)}. "
  } else {
    ""
  }
}

fn heel_turners(shop: Workshop) -> Text {
  listed(shop.crew.who_knows(:heel).map(knitter => knitter.person.name()), "and")
}

fn descent(shop: Workshop) -> Text {
  line = lineage.longest_line(lineage.heel_spans(shop.chronicle))
  "It came down from {line.map(person => person.name()).join(" to ")}."
}

fn lost_arts(shop: Workshop) -> Text {
  lost = Step.all.filter(step => not shop.crew.knows(step)).map(step => step.verb.text())
  if lost.is_empty() { return "The village could still make a whole sock by hand." }
  "But nobody remembers how to {listed(lost, "or")} without a machine."
}

fn left_waiting(shop: Workshop, step: Step) -> Text {
  count = shop.floor.pile(step).size
  "The workshop closed with {count.with_noun("sock", "socks")} still waiting for a {step.name}."
}
