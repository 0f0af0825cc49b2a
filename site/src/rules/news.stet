// The things that happen to people, machines and orders, which the workshop remembers.
import ./customers { Customer }
import ./machines { Mark }
import ./sock { Step }
import ./village { Person }

pub data Teaching { pupil: Person, teacher: Person, step: Step }

pub type News =
  | learned(Teaching)
  | lost_teacher(person: Person, step: Step)
  | forgot(person: Person, step: Step)
  | died_out(Step)
  | retired(Person)
  | bought(step: Step, mark: Mark)
  | new_era
  | accepted(Customer)
  | filled(Customer)
  | missed(customer: Customer, pairs: Size)

pub data Entry { tick: Size, news: News }
