// One person in the workshop: what they know, and what they've been asked to do.
import ./calendar { ticks_per_season }
import ./floor { Chair }
import ./skill { Level, Skill, beginner }
import ./sock { Step }
import ./village { Person }

pub data Lesson { step: Step, teacher: Chair }

pub table seasons_to_learn(step: Step) -> Int {
  :heel          => 8
  :leg or :toe   => 3
  :cuff or :foot => 2
}

// One more tick of lessons has been had, and the last of them makes a beginner.
pub spec fn is_studied(before: Skill, after: Skill, step: Step, now: Int) -> Bool {
  if before.lesson_ticks + 1 >= seasons_to_learn(step) * ticks_per_season {
    after == Skill { level: beginner, last_used: now }
  } else {
    after.level == 0 and after.lesson_ticks == before.lesson_ticks + 1
  }
}

// A free knitter takes any job that they know, a posted one keeps to one step, and an apprentice
// takes none.
pub type Duty = free | posted(Step) | learning(Lesson)

pub data Knitter { person: Person, skills: [Skill; 5], duty: Duty = :free }

pub fn Knitter.founder(chair: Chair) -> Knitter {
  var skills = [Skill {}; 5]
  for at, percent in village.founding_skills(chair) { skills[at].level = percent * 100 }
  Knitter { person: Person { chair, generation: 0 }, skills }
}

pub fn Knitter.skill(self, step: Step) -> Skill { @skills[Int(step)] }

pub fn Knitter.knows(self, step: Step) -> Bool {
  claim result == (@skills[Int(step)].level > 0)

  @skill(step).is_known()
}

pub fn Knitter.lesson(self) -> Lesson? {
  if @duty is :learning(lesson) { lesson } else { none }
}

pub fn Knitter.ticks_left_to_learn(self, step: Step) -> Int {
  seasons_to_learn(step) * ticks_per_season - @skill(step).lesson_ticks
}

// The step that they're posted or apprenticed to.
pub fn Knitter.assigned_step(self) -> Step? {
  match @duty {
    :free => none
    :posted(step) => step
    :learning(lesson) => lesson.step
  }
}

pub fn Knitter.takes_on(self, step: Step) -> Bool {
  claim if result { @knows(step) }
  claim if @duty == :free { result == @knows(step) }

  @knows(step) and (@duty == :free or @duty == :posted(step))
}

// Who takes over the chair. At home they've picked up the beginnings of what their parent still
// knew, and the foot from whoever knits it best, but a heel is only ever learned in the workshop.
pub fn Knitter.succeeded_by(self, heir: Person, best_foot: Level, now: Int) -> Knitter {
  claim not result.knows(:heel)
  claim every step: Step {
    result.skill(step).level <= if step == :foot { best_foot } else { @skill(step).level }
  }

  claim every step: Step { result.skill(step).level <= beginner }

  cuff = picked_up(@skill(:cuff).level, now)
  leg = picked_up(@skill(:leg).level, now)
  foot = picked_up(best_foot, now)
  toe = picked_up(@skill(:toe).level, now)
  Knitter { person: heir, skills: [cuff, leg, Skill {}, foot, toe] }
}

fn picked_up(shown: Level, now: Int) -> Skill {
  Skill { level: min(shown, beginner), last_used: now }
}
