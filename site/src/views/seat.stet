// One chair: who's in it, and what they're doing.
import ../game
import ../rules/floor { Chair }
import ./portrait { Portrait, Pose }

const years_of_old_age = 4

pub view Seat(chair: Chair) {
  live knitter = game.shop.crew.knitters[chair]
  live person = @knitter.person
  live is_old = @person.retires_in() is some(year) and year - game.shop.year() <= years_of_old_age
  live pose: Pose = if game.shop.floor.in_hand.get(:knitter(chair)) is some(sock) {
    :knitting(sock)
  } else if @knitter.lesson() is none {
    :dozing
  } else {
    :studying
  }

  <section id="seat-{chair}" aria-label={@person.full_name()}>
    <Portrait person={@person} pose={@pose} is_old={@is_old}/>
    <div class="slate">
      <h3>{@person.name()}" "<small>{@person.surname()}</small></h3>
      <p class="retires" class.soon={@is_old}>
        if @person.retires_in() is some(year) { "Retires in {year}" } else { "Here to stay" }
      </p>
    </div>
  </section>
}
