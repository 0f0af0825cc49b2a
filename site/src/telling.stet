// The advice and the news, in words.
import ./rules/advice { Advice }
import ./rules/calendar
import ./rules/customers { Customer }
import ./rules/history
import ./rules/knitter { Knitter }
import ./rules/machines
import ./rules/news { Entry }
import ./rules/order_book { Order, OrderBook }
import ./rules/sock { Step }
import ./rules/village { Person }
import ./rules/workshop { MillRefusal, Refusal, Workshop, credit_limit }
import ./words { listed, pounds }

// A short sentence that says what's the matter, and another that says what to do.
pub fn counsel(advice: Advice, shop: Workshop) -> (Text, Text) {
  match advice {
    :welcome => (
      "Keep the workshop open until {calendar.last_year}, with someone who can still turn a heel.",
      "Buy machines at the benches, press a knitter's skill to post or apprentice them, and press Play.",
    )
    :story_is_over => ("The workshop's story ended in {shop.year()}.", "Its records are below.")
    :heel_is_leaving(person) => (
      heel_leaves_with(person),
      "It takes two years to learn. Press Heel under someone who'll stay longer.",
    )
    :heel_is_fading(person) => (
      "{person.name()} has nearly forgotten how to turn a heel.",
      "The workshop depends on it, so give {person.name()} heels to turn, or an apprentice.",
    )
    :heel_is_doomed(person) => (heel_leaves_with(person), "There's no longer time to teach anyone.")
    :nobody_is_on(step) => (
      "Socks are waiting at the {step.name}, and nobody will take them.",
      if shop.crew.knows(step) {
        "Everyone who can {step.verb} has been put to something else."
      } else {
        "Nobody remembers how to {step.verb}, so only a machine can do it now."
      },
    )
    :deep_in_debt => (
      "The workshop is deep in debt.",
      "{bank_limit()} Clear the biggest pile, or knit what pays better.",
    )
    :nearly_forgotten(step) => (
      "How to {step.verb} by hand is nearly forgotten.",
      "Post someone there to keep it alive. Once it's gone, nobody can teach it.",
    )
    :fancy_legs_pile_up => (
      "Fancy legs are piling up, and the frame can't knit them.",
      if has_fancy_order(shop) {
        "An order needs them, so put more hands to legs."
      } else {
        "Put more hands to legs, or knit fewer fancy socks."
      },
    )
    :hand_knitting_piles_up(step) => (
      "The {step.name} is holding everything up.",
      "Hand-knitted socks are waiting there, and they need more hands.",
    )
    :bottleneck(step) => ("The {step.name} is holding everything up.", remedy(step, shop))
    :try_a_machine => (
      "With every step done by hand, the piles stay about even.",
      "Buy a machine, and see where the socks heap up instead.",
    )
    :all_is_even => (
      "No one step is holding up the rest.",
      "It's a good time to see who retires next, and what they'll take with them.",
    )
  }
}

// What's the matter, without what to do about it.
pub fn in_brief(trouble: Advice, shop: Workshop) -> Text {
  (matter, _) = counsel(trouble, shop)
  if trouble == :deep_in_debt { "{matter} {bank_limit()}" } else { matter }
}

fn bank_limit() -> Text {
  "The bank will shut it if it owes over {pounds(credit_limit)}."
}

// Such an order is knitted whatever the mix, so a lower mix may not help.
fn has_fancy_order(shop: Workshop) -> Bool {
  shop.order_book.orders.any(order => order.is_open() and order.customer.style == :fancy)
}

// What could clear the pile at a step, of the things that are still open to the player.
fn remedy(step: Step, shop: Workshop) -> Text {
  if not machines.is_made_for(step) { return remedy_without_machines(step, shop.crew.knitters) }
  is_on_sale = shop.machines.next_for(step) is some(model) and model.first_sold <= shop.year()
  match (is_on_sale, shop.crew.knows(step)) {
    (true, true) => "A faster machine or more hands there would clear the pile."
    (true, false) => "Nobody can do it by hand, but a faster machine would clear the pile."
    (false, true) => "There's no better machine to buy, so put more hands there."
    _ if step == :leg and shop.mix > 0 and not has_fancy_order(shop) =>
      "A fancy leg takes twice as long, so knit fewer fancy socks."
    else => "Nobody can do it by hand, and there's no better machine to buy."
  }
}

fn remedy_without_machines(step: Step, knitters: [Knitter]) -> Text {
  if knitters.all(knitter => knitter.takes_on(step)) {
    "No machine can help, and everyone knows how already. Only practice will speed it up."
  } else if knitters.all(knitter => knitter.knows(step)) {
    "No machine can help, so put more hands there."
  } else {
    "No machine can help. Teach more people to {step.verb}, and keep them at it."
  }
}

fn heel_leaves_with(person: Person) -> Text {
  year = person.retires_in() else panic("the heel can't leave with someone who stays")
  "When {person.name()} retires in {year}, nobody will know how to turn a heel."
}

pub fn report(entry: Entry, book: OrderBook) -> Text {
  match entry.news {
    :learned(lesson) =>
      "{lesson.teacher.name()} has taught {lesson.pupil.name()} to {lesson.step.verb}."
    :lost_teacher(person, step) => "{person.name()} has lost a teacher, and can't yet {step.verb}."
    :forgot(person, step) => "{person.name()} has forgotten how to {step.verb}."
    :died_out(step) => "Nobody remembers how to {step.verb} by hand."
    :retired(person) =>
      "{person.full_name()} retires, and {person.heir()?.name() else "nobody"} takes the chair."
    :bought(step, mark) =>
      "The {machines.find(step, mark)?.name else "machine"} comes up on the carrier's cart."
    :new_era => history.era_in(calendar.year_at(entry.tick)).headline
    :accepted(customer) => "{order_from(customer)} for {goods(customer)} is accepted."
    :filled(customer) => {
      // The customer paid the mill for the rest.
      order = book.find(customer) else panic("an order was filled without being accepted")
      "{order_from(customer)} is filled, and has brought in {pounds(order.delivered * customer.price)}."
    }
    :missed(customer, pairs) => "{order_from(customer)} is missed by {pairs.with_noun("pair", "pairs")}, which costs {pounds(pairs * customer.price)}."
  }
}

pub fn order_from(customer: Customer) -> Text {
  if customer.title.ends_with("s") { "{customer.title}' order" } else { "{customer.title}'s order" }
}

pub fn goods(customer: Customer) -> Text {
  hand_knitted = if customer.is_hand_knitted { "hand-knitted " } else { "" }
  "{customer.pairs} pairs of {hand_knitted}{customer.style.name} {customer.yarn.name}"
}

pub fn stop_for_troubles(troubles: [Advice], shop: Workshop) -> Text {
  "The clock has stopped. {troubles.map(trouble => in_brief(trouble, shop)).join(" ")}"
}

pub fn stop_for_offer(customer: Customer) -> Text {
  "The clock has stopped for an offer: {goods(customer)}."
}

pub fn stop_for_last_winter(order: Order) -> Text {
  "The clock has stopped. {order_from(order.customer)} is due this winter, with "
    + "{order.missing().with_noun("pair", "pairs")} missing and a forfeit of {pounds(order.forfeit())}."
}

pub fn excuse(refusal: Refusal, customer: Customer) -> Text {
  reason = match refusal {
    :not_on_offer => "It isn't on offer."
    :story_is_over => "The workshop's story is over."
    :cannot_make(missing) => lack_of(missing, customer)
  }

  "This can't be accepted. {reason}"
}

pub fn mill_excuse(refusal: MillRefusal) -> Text {
  match refusal {
    :not_open => "The order isn't open."
    :story_is_over => "The workshop's story is over."
    :is_hand_knitted => "The mill can't knit by hand."
    :no_mill_yet => "No mill opens until {history.first_mill_year}."
    :cannot_pay(cost) => "The purse can't pay {pounds(cost)}."
  }
}

// Why a customer's socks can't be made.
pub fn lack_of(missing: [Step], customer: Customer) -> Text {
  lost = listed(missing.map(step => step.verb.text()), "or")
  if customer.is_hand_knitted {
    "Nobody can {lost} by hand."
  } else {
    "Nobody can {lost}, and no machine here can for these socks."
  }
}
