// The eight knitters together: who practices, who forgets and who retires.
import ./calendar
import ./floor { Chair, chair_count }
import ./knitter { Knitter }
import ./news { News }
import ./sock { Step }

pub type Crew { pub readonly knitters: List<Knitter> }
  claim @knitters.size == chair_count
  // Once nobody knows a step, nothing brings it back.
  claim every method {
    every step: Step {
      if @knows(step) { old @knows(step) }
    }
  }

pub fn Crew.new() -> Crew {
  Crew { knitters: List.filled_by(chair_count, chair => Knitter.founder(chair)) }
}

pub fn Crew.knows(self, step: Step) -> Bool { @knitters.any(knitter => knitter.knows(step)) }

pub fn Crew.who_knows(self, step: Step) -> List<Knitter> {
  @knitters.filter(knitter => knitter.knows(step))
}

pub fn Crew.set_free(edit self, chair: Chair) { @knitters[chair].duty = :free }

// Nobody can be posted to a step that they don't know.
pub fn Crew.post(edit self, chair: Chair, step: Step) {
  if @knitters[chair].knows(step) { @knitters[chair].duty = :posted(step) }
}

pub fn Crew.practice(edit self, chair: Chair, step: Step, now: Int) {
  @knitters[chair].skills[Int(step)].practice(now)
}

// Fades the skills that aren't being used.
pub fn Crew.pass_season(edit self, now: Int, edit news: List<News>) {
  for chair in 0..chair_count {
    for step in Step.all { @fade(chair, step, now, edit news) }
  }
}

fn Crew.fade(edit self, chair: Chair, step: Step, now: Int, edit news: List<News>) {
  edit knitter = @knitters[chair]
  if not knitter.knows(step) { return }
  knitter.skills[Int(step)].pass_season(now)
  if knitter.knows(step) { return }
  if knitter.duty == :posted(step) { knitter.duty = :free }
  news.push(:forgot(knitter.person, step))
}

// Hands over the chairs of those whose time has come.
pub fn Crew.pass_year(edit self, now: Size, edit news: List<News>) {
  for chair in 0..chair_count {
    person = @knitters[chair].person
    if person.retires_in() != calendar.year_at(now) { continue }
    @retire(chair, now)
    news.push(:retired(person))
  }
}

fn Crew.retire(edit self, chair: Chair, now: Int) {
  heir = @knitters[chair].person.heir() else panic("the last generation doesn't retire")
  @knitters[chair] = @knitters[chair].succeeded_by(heir, @knows(:foot), now)
}
