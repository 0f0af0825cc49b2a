// One chair: who's in it, what they know and what they're doing.
import ../game
import ../rules/crew { Crew }
import ../rules/floor { Chair }
import ../rules/sock { Step }
import ./portrait { Portrait, Pose }
import ./skill_button { SkillButton }

const years_of_old_age = 4

pub view Seat(chair: Chair) {
  live knitter = game.shop.crew.knitters[chair]
  live person = @knitter.person
  live is_old = @person.retires_in() is some(year) and year - game.shop.year() <= years_of_old_age
  live pose: Pose = if game.shop.floor.in_hand.get(:knitter(chair)) is some(sock) {
    :knitting(sock)
  } else if @knitter.lesson() is none {
    :dozing
  } else {
    :studying
  }

  <section id="seat-{chair}" aria-label={@person.full_name()}>
    <Portrait person={@person} pose={@pose} is_old={@is_old}/>
    <div class="slate">
      <h3>{@person.name()}" "<small>{@person.surname()}</small></h3>
      <p class="retires" class.soon={@is_old}>
        if @person.retires_in() is some(year) { "Retires in {year}" } else { "Here to stay" }
      </p>
      <div class="skills">
        for step in Step.all { <SkillButton chair={chair} step={step}/> }
      </div>
      <p class="duty">{duty_of(game.shop.crew, chair)}</p>
    </div>
  </section>
}

fn duty_of(crew: Crew, chair: Chair) -> Text {
  if crew.pupil_of(chair) is some(pupil) { return "Teaching {pupil.person.name()}" }
  match crew.knitters[chair].duty {
    :free => "Takes any job"
    :posted(step) => "Keeps to {step.plural}"
    :learning(lesson) => "Taught by {crew.knitters[lesson.teacher].person.name()}"
  }
}
