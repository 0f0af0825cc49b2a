// What an old hand would point out, looking round the workshop.
import ./calendar
import ./jobs
import ./knitter { Knitter }
import ./machines
import ./sock { Step }
import ./village { Person }
import ./workshop { Workshop, credit_limit }

pub type Advice =
  | welcome
  | story_is_over
  | heel_is_leaving(Person)
  | heel_is_fading(Person)
  | heel_is_doomed(Person)
  | nobody_is_on(Step)
  | deep_in_debt
  | nearly_forgotten(Step)
  | fancy_legs_pile_up
  | hand_knitting_piles_up(Step)
  | bottleneck(Step)
  | try_a_machine
  | all_is_even

// A trouble is what the clock stops for, so that nobody loses the game while they're looking away.
pub fn Advice.is_trouble(self) -> Bool {
  self is :heel_is_leaving(_) | :heel_is_fading(_) | :nobody_is_on(_) | :deep_in_debt
}

const years_of_warning = 4
pub const bottleneck_size = 18
const nearly_forgotten_percent = 15

// The most pressing thing comes first.
pub fn advise(shop: Workshop) -> Advice {
  // This is the advice that calls for a faster machine.
  claim if result is :bottleneck(step) and step is :cuff | :leg | :toe {
    every sock in shop.floor.waiting { sock.step != step or not sock.design.is_hand_knitted }
  }

  if shop.outcome() is not none { return :story_is_over }
  if warnings(shop).first() is some(warning) { return warning }
  if shop.now == 0 { return :welcome }
  if Step.all.first_where(step => is_nearly_forgotten(shop, step)) is some(step) {
    return :nearly_forgotten(step)
  }

  if bottleneck(shop) is some(step) {
    if waits_on_hand_knitting(shop, step) { return :hand_knitting_piles_up(step) }
    return if waits_on_fancy_legs(shop, step) { :fancy_legs_pile_up } else { :bottleneck(step) }
  }

  wants_a_machine = shop.machines.count_for(:plain) == 0 and not is_hand_knitting(shop)
  if wants_a_machine { :try_a_machine } else { :all_is_even }
}

// The most pressing comes first.
pub fn troubles(shop: Workshop) -> List<Advice> {
  warnings(shop).filter(warning => warning.is_trouble())
}

// All that could end the story, with the most pressing first. Each is a trouble, apart from a
// doomed heel, about which nothing can be done, and beside which nothing else matters.
pub fn warnings(shop: Workshop) -> List<Advice> {
  var found = List<Advice>()
  if shop.outcome() is not none { return found }
  if heel_warning(shop) is some(warning) { found.push(warning) }
  if found is [:heel_is_doomed(_)] { return found }
  if stranded_step(shop) is some(step) { found.push(:nobody_is_on(step)) }
  if shop.books.purse < -credit_limit / 3 { found.push(:deep_in_debt) }
  found
}

// The step with by far the biggest pile, if there is one.
fn bottleneck(shop: Workshop) -> Step? {
  step = try Step.all.max_by(step => shop.floor.pile(step).size)
  if shop.floor.pile(step).size >= bottleneck_size { step } else { none }
}

fn heel_warning(shop: Workshop) -> Advice? {
  turners = shop.crew.who_knows(:heel)
  last = try turners.max_by(last_year)
  warning = retirement_warning(shop, last)
  if warning is some(:heel_is_doomed(_)) or not is_forgetting_heel(shop, last) { return warning }

  // The forgetting doesn't matter yet if the heel is safe with somebody else.
  fallback = turners.filter(knitter => not is_forgetting_heel(shop, knitter)).max_by(last_year)
  if fallback is some(other) and retirement_warning(shop, other) is none { return warning }
  :heel_is_fading(last.person)
}

// It looks a season ahead, since the last of a skill can go the first time that it fades.
fn is_forgetting_heel(shop: Workshop, knitter: Knitter) -> Bool {
  (skill, chair) = (knitter.skill(:heel), knitter.person.chair)
  is_in_use = shop.floor.in_hand.get(:knitter(chair))?.step == :heel
    or shop.crew.pupil_of(chair)?.lesson()?.step == :heel
  skill.percent() <= nearly_forgotten_percent
    and skill.is_fading(shop.now + calendar.ticks_per_season)
    and not is_in_use
}

// What to say if the heel would leave with this knitter.
fn retirement_warning(shop: Workshop, last: Knitter) -> Advice? {
  if last_year(last) > shop.year() + years_of_warning { return none }

  // An heir who has yet to arrive isn't counted on.
  ticks_left = calendar.start_of(last_year(last)) - shop.now
  successors = shop.crew.knitters.filter(knitter => {
    last_year(knitter) > last_year(last) and knitter.ticks_left_to_learn(:heel) <= ticks_left
  })

  if successors.is_empty() { return :heel_is_doomed(last.person) }
  if successors.any(knitter => knitter.lesson()?.step == :heel) { return none }
  :heel_is_leaving(last.person)
}

fn last_year(knitter: Knitter) -> Int { knitter.person.retires_in() else Int.max_value() }

// A step at which a sock is waiting that nobody will ever pick up, as things stand.
fn stranded_step(shop: Workshop) -> Step? {
  stranded = shop.floor.waiting.first_where(sock => {
    not jobs.workers.any(worker => jobs.can_do(shop.crew, shop.machines, worker, sock))
  })

  stranded?.step
}

fn is_nearly_forgotten(shop: Workshop, step: Step) -> Bool {
  skills = shop.crew.who_knows(step).map(knitter => knitter.skill(step))
  not skills.is_empty()
    and skills.all(
      skill => skill.is_fading(shop.now) and skill.percent() <= nearly_forgotten_percent
    )
}

// At the heel and the foot every sock is knitted by hand, so the usual advice holds.
fn waits_on_hand_knitting(shop: Workshop, step: Step) -> Bool {
  machines.is_made_for(step) and shop.floor.pile(step).any(sock => sock.design.is_hand_knitted)
}

fn is_hand_knitting(shop: Workshop) -> Bool {
  shop.floor.waiting.any(sock => sock.design.is_hand_knitted)
    or shop.floor.in_hand.any((_, sock) => sock.design.is_hand_knitted)
    or shop.order_book.orders.any(order => order.is_open() and order.customer.is_hand_knitted)
}

fn waits_on_fancy_legs(shop: Workshop, step: Step) -> Bool {
  pile = shop.floor.pile(step)
  step == :leg
    and shop.machines.mark(:leg) > 0
    and 2 * pile.count(sock => not shop.machines.can_do(step, sock.design)) > pile.size
}
