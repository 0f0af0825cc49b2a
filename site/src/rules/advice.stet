// What an old hand would point out, looking round the workshop.
import ./calendar
import ./jobs
import ./knitter { Knitter }
import ./sock { Step }
import ./village { Person }
import ./workshop { Workshop, credit_limit }

pub type Advice =
  | welcome
  | story_is_over
  | heel_is_leaving(Person)
  | heel_is_doomed(Person)
  | nobody_is_on(Step)
  | deep_in_debt
  | nearly_forgotten(Step)
  | fancy_legs_pile_up
  | bottleneck(Step)
  | try_a_machine
  | all_is_even

// The clock stops for these, so that nobody loses the game while they're looking away.
pub fn Advice.is_urgent(self) -> Bool {
  self is :heel_is_leaving(_) | :nobody_is_on(_) | :deep_in_debt
}

const years_of_warning = 4
pub const bottleneck_size = 18
const nearly_forgotten_percent = 15

// The most pressing thing comes first.
pub fn advise(shop: Workshop) -> Advice {
  if shop.outcome() is not none { return :story_is_over }
  if heel_warning(shop) is some(warning) { return warning }
  if stranded_step(shop) is some(step) { return :nobody_is_on(step) }
  if shop.books.purse < -credit_limit / 3 { return :deep_in_debt }
  if shop.now == 0 { return :welcome }
  if Step.all.first_where(step => is_nearly_forgotten(shop, step)) is some(step) {
    return :nearly_forgotten(step)
  }

  if bottleneck(shop) is some(step) {
    return if waits_on_fancy_legs(shop, step) { :fancy_legs_pile_up } else { :bottleneck(step) }
  }

  if shop.machines.count_for(:plain) == 0 { :try_a_machine } else { :all_is_even }
}

// The step with by far the biggest pile, if there is one.
fn bottleneck(shop: Workshop) -> Step? {
  step = try Step.all.max_by(step => shop.floor.pile(step).size)
  if shop.floor.pile(step).size >= bottleneck_size { step } else { none }
}

fn heel_warning(shop: Workshop) -> Advice? {
  last = try shop.crew.who_knows(:heel).max_by(last_year)
  if last_year(last) > shop.year() + years_of_warning { return none }

  // An heir who has yet to arrive isn't counted on.
  ticks_left = calendar.start_of(last_year(last)) - shop.now
  successors = shop.crew.knitters.filter(knitter => {
    last_year(knitter) > last_year(last) and knitter.ticks_left_to_learn(:heel) <= ticks_left
  })

  if successors.is_empty() { return :heel_is_doomed(last.person) }
  if successors.any(knitter => knitter.lesson()?.step == :heel) { return none }
  :heel_is_leaving(last.person)
}

fn last_year(knitter: Knitter) -> Int { knitter.person.retires_in() else Int.max_value() }

// A step at which a sock is waiting that nobody will ever pick up, as things stand.
fn stranded_step(shop: Workshop) -> Step? {
  stranded = shop.floor.waiting.first_where(sock => {
    not jobs.workers.any(worker => jobs.can_do(shop.crew, shop.machines, worker, sock))
  })

  stranded?.step
}

fn is_nearly_forgotten(shop: Workshop, step: Step) -> Bool {
  skills = shop.crew.who_knows(step).map(knitter => knitter.skill(step))
  not skills.is_empty()
    and skills.all(
      skill => skill.is_fading(shop.now) and skill.percent() <= nearly_forgotten_percent
    )
}

fn waits_on_fancy_legs(shop: Workshop, step: Step) -> Bool {
  pile = shop.floor.pile(step)
  step == :leg
    and shop.machines.mark(:leg) > 0
    and 2 * pile.count(sock => not shop.machines.can_do(sock)) > pile.size
}
