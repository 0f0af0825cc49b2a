// The eight knitters together: who practices, who teaches, who forgets and who retires.
import json { Json }

import ./calendar
import ./floor { Chair, chair_count, chairs }
import ./knitter { Knitter, Lesson, seasons_to_learn }
import ./news { News, Teaching }
import ./skill { Level, Skill }
import ./sock { Step }

pub type Crew { pub readonly knitters: List<Knitter> }
  claim @knitters.size == chair_count
  claim every chair in 0..chair_count { @knitters[chair].person.chair == chair }
  // An apprentice has the step still to learn, from a teacher who has no other and isn't one too.
  claim every chair in 0..chair_count { is_soundly_taught(@knitters, chair) }
  // Once nobody knows a step, nothing brings it back.
  claim every method {
    every step: Step {
      if @knows(step) { old @knows(step) }
    }
  }
  // Nobody comes to know a step except as the apprentice of someone who knows it. A newcomer may
  // bring a step from home, but never the heel.
  claim every method {
    every chair in 0..chair_count {
      every step: Step { is_fairly_known(old @knitters, @knitters, chair, step) }
    }
  }
  // An heir never arrives better at a step than the person whom they picked it up from.
  claim every method {
    every chair: Chair {
      @knitters[chair].person == old @knitters[chair].person or every step: Step {
        (old self).could_pass_on(chair, step, @skill(chair, step).level)
      }
    }
  }

spec fn is_soundly_taught(knitters: [Knitter], pupil: Int) -> Bool {
  require knitters.size == chair_count and 0 <= pupil < chair_count

  if knitters[pupil].duty is :learning(lesson) {
    knitters[pupil].skills[Int(lesson.step)].level == 0
      and knitters[lesson.teacher].duty is not :learning(_)
      and every other in 0..chair_count {
        if knitters[other].duty is :learning(theirs) and theirs.teacher == lesson.teacher {
          other == pupil
        }
      }
  }
}

pub spec fn Crew.has_able_teachers(self) -> Bool {
  every chair in 0..chair_count {
    if @knitters[chair].duty is :learning(lesson) { @skill(lesson.teacher, lesson.step).level > 0 }
  }
}

// The teachers have just used what they teach, so it won't fade.
pub spec fn Crew.has_just_taught(self, now: Int) -> Bool {
  every chair: Chair {
    if @knitters[chair].duty is :learning(lesson) {
      @skill(lesson.teacher, lesson.step).last_used == now
    }
  }
}

spec fn is_fairly_known(before: [Knitter], after: [Knitter], chair: Int, step: Step) -> Bool {
  (was, now) = (before[chair], after[chair])
  is_newcomer = now.person.generation > was.person.generation
  was_taught =
    was.duty is :learning(lesson) and lesson.step == step and before[lesson.teacher].knows(step)
  if now.knows(step) {
    was.knows(step) or was_taught or (is_newcomer and step != :heel)
  }
}

pub spec fn Crew.skill(self, chair: Chair, step: Step) -> Skill {
  @knitters[chair].skills[Int(step)]
}

pub spec fn Crew.teaches(self, teacher: Chair, step: Step) -> Bool {
  any pupil: Chair { @knitters[pupil].lesson() == Lesson { step, teacher } }
}

// The same people, and the same lessons.
pub spec fn Crew.has_same_seats_as(self, before: Crew) -> Bool {
  every chair: Chair {
    @knitters[chair].person == before.knitters[chair].person
      and @knitters[chair].lesson() == before.knitters[chair].lesson()
  }
}

pub spec fn Crew.has_same_skills_as(self, before: Crew) -> Bool {
  every chair: Chair {
    @knitters[chair].person == before.knitters[chair].person
      and @knitters[chair].skills == before.knitters[chair].skills
  }
}

pub spec fn Crew.differs_only_at(self, before: Crew, chair: Chair) -> Bool {
  every other: Chair { other == chair or @knitters[other] == before.knitters[other] }
}

pub spec fn Crew.has_gained_no_step(self, before: Crew) -> Bool {
  every step: Step {
    if @knows(step) { before.knows(step) }
  }
}

pub Crew is Json

pub fn Crew.new() -> Crew {
  Crew { knitters: List.filled_by(chair_count, chair => Knitter.founder(chair)) }
}

pub fn Crew.knows(self, step: Step) -> Bool {
  claim result == any knitter in @knitters { knitter.skills[Int(step)].level > 0 }

  @knitters.any(knitter => knitter.knows(step))
}

pub fn Crew.who_knows(self, step: Step) -> List<Knitter> {
  @knitters.filter(knitter => knitter.knows(step))
}

fn Crew.best_level(self, step: Step) -> Level {
  claim any chair: Chair { @skill(chair, step).level == result }
  claim every chair: Chair { @skill(chair, step).level <= result }

  @knitters.map(knitter => knitter.skill(step).level).max() else panic("the chairs are never empty")
}

// The generation that holds most of the chairs. When it's even, that's the younger one.
pub fn Crew.generation(self) -> Int {
  @knitters.map(knitter => Int(knitter.person.generation)).sorted()[chair_count / 2]
}

pub fn Crew.set_free(edit self, chair: Chair) { @knitters[chair].duty = :free }

// Nobody can be posted to a step that they don't know.
pub fn Crew.post(edit self, chair: Chair, step: Step) {
  if @knitters[chair].knows(step) { @knitters[chair].duty = :posted(step) }
}

pub fn Crew.practice(edit self, chair: Chair, step: Step, now: Int) {
  @knitters[chair].skills[Int(step)].practice(now)
}

pub fn Crew.pupil_of(self, teacher: Chair) -> Knitter? {
  @knitters.first_where(knitter => knitter.lesson()?.teacher == teacher)
}

// A teacher knits at half speed.
pub fn Crew.stitches_per_tick(self, chair: Chair, step: Step) -> Size {
  alone = @knitters[chair].skill(step).stitches_per_tick()
  if @pupil_of(chair) is none { alone } else { alone / 2 }
}

// Why someone can't be apprenticed to a step.
pub type Obstacle = already_knows | is_teaching | nobody_knows | teachers_are_busy

spec fn Crew.is_available(self, teacher: Chair, pupil: Chair, step: Step) -> Bool {
  @skill(teacher, step).level > 0
    and @knitters[teacher].duty is not :learning(_)
    and every other: Chair {
      other == pupil or @knitters[other].lesson()?.teacher != teacher
    }
}

pub spec fn Crew.could_learn(self, pupil: Chair, step: Step) -> Bool {
  @skill(pupil, step).level == 0
    and (every other: Chair { @knitters[other].lesson()?.teacher != pupil })
    and any teacher: Chair { @is_available(teacher, pupil, step) }
}

pub spec fn Crew.is_best_teacher(self, teacher: Chair, pupil: Chair, step: Step) -> Bool {
  @is_available(teacher, pupil, step) and every other: Chair {
    if @is_available(other, pupil, step) {
      @skill(other, step).level <= @skill(teacher, step).level
    }
  }
}

// The most skilled person who could teach this knitter the step. A teacher has one apprentice at a
// time, and isn't an apprentice too.
pub fn Crew.teacher_for(self, pupil: Chair, step: Step) -> Chair fails Obstacle {
  claim succeeds == @could_learn(pupil, step)
  claim if succeeds { @is_best_teacher(result, pupil, step) }

  if @knitters[pupil].knows(step) { fail Obstacle.already_knows }
  if not @knows(step) { fail Obstacle.nobody_knows }
  if @pupil_of(pupil) is not none { fail Obstacle.is_teaching }
  best = chairs
    .filter(chair => @can_teach(chair, pupil, step))
    .max_by(chair => @knitters[chair].skill(step).level)
  best else fail Obstacle.teachers_are_busy
}

fn Crew.can_teach(self, teacher: Chair, pupil: Chair, step: Step) -> Bool {
  claim result == @is_available(teacher, pupil, step)

  has_room = (@pupil_of(teacher)?.person.chair else pupil) == pupil
  @knitters[teacher].knows(step) and @knitters[teacher].lesson() is none and has_room
}

pub fn Crew.apprentice(edit self, chair: Chair, step: Step) fails Obstacle {
  claim succeeds == (old self).could_learn(chair, step)
  claim if fails { identical(self, old self) } else { @knitters[chair].lesson()?.step == step }

  teacher = @teacher_for(chair, step)
  @knitters[chair].duty = :learning(Lesson { step, teacher })
}

// One tick of this knitter's apprenticeship, if they have one. Teaching a step keeps it from
// fading.
pub fn Crew.give_lesson(edit self, chair: Chair, now: Int, edit news: List<News>) {
  Lesson { step, teacher } = @knitters[chair].lesson() else return
  if not @knitters[teacher].knows(step) { return }
  @knitters[teacher].skills[Int(step)].last_used = now

  ticks_needed = seasons_to_learn(step) * calendar.ticks_per_season
  @knitters[chair].skills[Int(step)].study(ticks_needed, now)
  if not @knitters[chair].knows(step) { return }
  @knitters[chair].duty = :free
  pupil = @knitters[chair].person
  news.push(:learned(Teaching { pupil, teacher: @knitters[teacher].person, step }))
}

// Fades the skills that aren't being used.
pub fn Crew.pass_season(edit self, now: Int, edit news: List<News>) {
  claim @has_same_seats_as(old self)
  claim every chair: Chair {
    every step: Step {
      @skill(chair, step) == (old self).skill(chair, step).after_season(now)
    }
  }

  for chair in 0..chair_count {
    for at, step in Step.all {
      invariant @has_faded_up_to(old self, now, chair, at)

      @fade(chair, step, now, edit news)
    }
  }
}

spec fn Crew.has_faded_up_to(
  self,
  before: Crew,
  now: Int,
  chairs_done: Int,
  steps_done: Int,
) -> Bool {
  @has_same_seats_as(before) and every chair: Chair {
    every step: Step {
      was = before.skill(chair, step)
      is_done = chair < chairs_done or (chair == chairs_done and Int(step) < steps_done)
      @skill(chair, step) == if is_done { was.after_season(now) } else { was }
    }
  }
}

fn Crew.fade(edit self, chair: Chair, step: Step, now: Int, edit news: List<News>) {
  edit knitter = @knitters[chair]
  if not knitter.knows(step) { return }
  knitter.skills[Int(step)].pass_season(now)
  if knitter.knows(step) { return }
  if knitter.duty == :posted(step) { knitter.duty = :free }
  news.push(:forgot(knitter.person, step))
  if not @knows(step) { news.push(:died_out(step)) }
}

// Whether the heir to a chair can pick up a step from this knitter.
spec fn can_pick_up_from(source: Chair, chair: Chair, step: Step) -> Bool {
  match step {
    :heel => false
    :foot => true
    :cuff | :leg | :toe => source == chair
  }
}

// An heir has the best level of those whom they can pick the step up from, or 30 if that's lower.
spec fn Crew.hands_down(self, chair: Chair, step: Step, level: Int) -> Bool {
  has_source = any source: Chair {
    can_pick_up_from(source, chair, step) and level == min(@skill(source, step).level, 3_000)
  }

  (level == 0 or has_source) and every source: Chair {
    if can_pick_up_from(source, chair, step) { level >= min(@skill(source, step).level, 3_000) }
  }
}

spec fn Crew.could_pass_on(self, chair: Chair, step: Step, level: Int) -> Bool {
  level == 0 or any source: Chair {
    can_pick_up_from(source, chair, step) and level <= @skill(source, step).level
  }
}

// Hands the chair to its family's next generation, if the year for that has come.
pub fn Crew.retire_if_due(edit self, chair: Chair, now: Size, edit news: List<News>) {
  spec was = old @knitters[chair].person
  spec is_due = was.retires_in() == calendar.year_at(now)
  claim if (old self).has_able_teachers() { @has_able_teachers() }
  claim if is_due {
    @knitters[chair].person.generation == was.generation + 1 and every step: Step {
      (old self).hands_down(chair, step, @skill(chair, step).level)
    }
  } else {
    identical(self, old self)
  }

  // What they bring is fresh, so it doesn't begin to fade at once.
  claim every step: Step {
    if is_due and @skill(chair, step).level > 0 { @skill(chair, step).last_used == now }
  }

  claim every other: Chair {
    other == chair
      or (@knitters[other].person == old @knitters[other].person
        and @knitters[other].skills == old @knitters[other].skills)
  }

  person = @knitters[chair].person
  if person.retires_in() != calendar.year_at(now) { return }
  heir = person.heir() else panic("the last generation doesn't retire")
  @knitters[chair] = @knitters[chair].succeeded_by(heir, @best_level(:foot), now)
  news.push(:retired(person))
  @replace_teacher(chair, edit news)
}

// An apprentice whose teacher has left goes on with another if there is one. Either way, they keep
// the lessons that they've had.
fn Crew.replace_teacher(edit self, teacher: Chair, edit news: List<News>) {
  pupil = @pupil_of(teacher) else return
  lesson = pupil.lesson() else return
  @apprentice(pupil.person.chair, lesson.step) catch _ {
    @set_free(pupil.person.chair)
    news.push(:lost_teacher(pupil.person, lesson.step))
  }
}
