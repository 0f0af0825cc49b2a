// What a tick may do to the socks, the skills and the orders, and what the mill and a forfeit cost.
// These are only for the workshop's claims, and are written from the rules, apart from the
// code that keeps them.
import ./calendar { ticks_per_season }
import ./crew { Crew }
import ./floor { Chair, Floor, Worker }
import ./knitter { Lesson, is_studied }
import ./machines { Machines }
import ./order_book { Order, OrderBook }
import ./sock { Sock, Step }

// An unfinished sock only leaves the floor from someone's hands at the toe, or because it needs a
// fancy leg that nobody can knit, or is hand-knitted and needs a step that nobody knows.
pub spec fn loses_no_sock(
  before: Floor,
  after: Floor,
  crew: Crew,
  machines: Machines,
  now: Int,
) -> Bool {
  keeps_waiting = every sock in before.waiting {
    after.holds(sock) or is_beyond_saving(sock, crew, machines)
  }

  keeps_waiting and every _, held in before.in_hand {
    after.holds_what_follows(held, now)
      or held.step == :toe
      or is_beyond_saving(held, crew, machines)
  }
}

pub spec fn is_beyond_saving(sock: Sock, crew: Crew, machines: Machines) -> Bool {
  lacks_fancy_leg = sock.design.style == :fancy
    and Int(sock.step) <= Int(Step.leg)
    and not crew.knows(:leg)
    and machines.mark(:leg) < 3
  lacks_fancy_leg or is_lost_hand_knitting(sock, crew)
}

pub spec fn is_lost_hand_knitting(sock: Sock, crew: Crew) -> Bool {
  sock.design.is_hand_knitted
    and any step: Step { Int(step) >= Int(sock.step) and not crew.knows(step) }
}

// A skill is practiced if it's knitted, kept if it's taught, studied if it's being learned, and
// otherwise left to fade.
pub spec fn treats_skills_fairly(floor: Floor, before: Crew, after: Crew, now: Int) -> Bool {
  every chair: Chair {
    every step: Step {
      (was, skill) = (before.skill(chair, step), after.skill(chair, step))
      if after.knitters[chair].person != before.knitters[chair].person {
        step != :heel or skill.level == 0
      } else if floor.in_hand.get(:knitter(chair))?.step == step {
        skill.is_practiced(was, now)
      } else if before.teaches(chair, step) {
        skill == was.used_at(now)
      } else if before.knitters[chair].lesson()?.step == step {
        is_studied(was, skill, step, now)
      } else if now % ticks_per_season == 0 {
        skill == was.after_season(now)
      } else {
        skill == was
      }
    }
  }
}

// A chair changes hands in the year that its knitter retires, and goes to their heir.
pub spec fn retires_on_time(before: Crew, after: Crew, now: Size) -> Bool {
  every chair: Chair {
    (was, person) = (before.knitters[chair].person, after.knitters[chair].person)
    is_due = now % ticks_per_season == 0 and was.retires_in() == calendar.year_at(now)
    person.generation == was.generation + if is_due { 1 } else { 0 }
  }
}

// An order takes pairs only while it's open, and only when a matching sock is being finished. It
// never loses one, gets none from the mill unasked, and forfeits only once its due year is over.
pub spec fn treats_orders_fairly(
  floor: Floor,
  before: OrderBook,
  after: OrderBook,
  now: Size,
) -> Bool {
  after.orders.size == before.orders.size and every at, was in before.orders {
    order = after.orders[at]
    order.customer == was.customer
      and order.delivered >= was.delivered
      and order.from_mill == was.from_mill
      and (was.is_open() or order == was)
      and (order.delivered == was.delivered or floor.is_finishing(was.customer.design()))
      and (order.forfeited == was.forfeited or calendar.year_at(now) > was.customer.due)
  }
}

// The mill takes five pairs, or all that are missing if that's fewer, for half the order's price.
pub spec fn mill_pairs(order: Order) -> Int {
  min(5, order.customer.pairs - order.delivered - order.from_mill)
}

pub spec fn mill_cost(order: Order) -> Int { mill_pairs(order) * order.customer.price / 2 }

// Each pair that's missing when an order falls due costs its price.
pub spec fn cost_of_missing(order: Order) -> Int {
  (order.customer.pairs - order.delivered - order.from_mill) * order.customer.price
}

// The rest are steps of the proof: the three parts of a tick, each as far as its loop has got.

pub spec fn has_practiced(
  done: [Worker],
  floor: Floor,
  before: Crew,
  after: Crew,
  now: Int,
) -> Bool {
  after.has_same_seats_as(before) and every chair: Chair {
    every step: Step {
      (was, skill) = (before.skill(chair, step), after.skill(chair, step))
      has_knitted = done.has(:knitter(chair)) and floor.in_hand.get(:knitter(chair))?.step == step
      if has_knitted { skill.is_practiced(was, now) } else { skill == was }
    }
  }
}

pub spec fn has_had_lessons(done: Int, before: Crew, after: Crew, now: Int) -> Bool {
  every chair: Chair {
    (earlier, knitter) = (before.knitters[chair], after.knitters[chair])
    knitter.person == earlier.person
      and (knitter.lesson() == earlier.lesson() or (chair < done and knitter.lesson() is none))
      and every step: Step {
        (was, skill) = (before.skill(chair, step), after.skill(chair, step))
        has_taught = any pupil: Chair {
          pupil < done and before.knitters[pupil].lesson() == Lesson { step, teacher: chair }
        }

        if has_taught {
          skill == was.used_at(now)
        } else if chair < done and earlier.lesson()?.step == step {
          is_studied(was, skill, step, now)
        } else {
          skill == was
        }
      }
  }
}

pub spec fn has_grown_older(done: Int, before: Crew, after: Crew, now: Size) -> Bool {
  every chair: Chair {
    (was, person) = (before.knitters[chair].person, after.knitters[chair].person)
    if chair < done and was.retires_in() == calendar.year_at(now) {
      person.generation == was.generation + 1 and after.skill(chair, :heel).level == 0
    } else {
      person == was and every step: Step {
        after.skill(chair, step) == before.skill(chair, step).after_season(now)
      }
    }
  }
}
