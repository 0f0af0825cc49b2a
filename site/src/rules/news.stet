// The things that happen to people and machines, which the workshop remembers.
import ./machines { Mark }
import ./sock { Step }
import ./village { Person }

pub data Teaching { pupil: Person, teacher: Person, step: Step }

pub type News =
  | learned(Teaching)
  | lost_teacher(person: Person, step: Step)
  | forgot(person: Person, step: Step)
  | died_out(Step)
  | retired(Person)
  | bought(step: Step, mark: Mark)
  | new_era

pub data Entry { tick: Size, news: News }
