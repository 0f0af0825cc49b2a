// One step's stretch of the long table, with its machine and the socks that are waiting for it.
import ../game
import ../rules/advice
import ../rules/calendar
import ../rules/machines { Model }
import ../rules/sock { Step }
import ../words { pounds }
import ./heap { Heap }
import ./machine_picture { MachinePicture }
import ./sock_picture { StepIcon }
import ./valley { ValleyWindow }

pub view Bench(step: Step) {
  live pile = game.shop.floor.pile(step)
  live knowers = game.shop.crew.who_knows(step).size
  live has_machines = machines.is_made_for(step)

  <section
    id="bench-{step.name}"
    aria-label={step.title}
    class.jammed={@pile.size >= advice.bottleneck_size}
  >
    <header>
      <StepIcon step={step}/>
      <div>
        <h2>{step.title}</h2>
        <p class="knowers" class.few={@knowers <= 1}>{know_how(@knowers)}</p>
      </div>
      <p class="waiting"><b>"{@pile.size}"</b>" waiting"</p>
    </header>
    <div class="next-machine"><NextMachine step={step}/></div>
    <svg
      viewBox="0 0 200 136"
      preserveAspectRatio="xMidYMax"
      role="img"
      aria-label={describe(step, game.shop.machines.at(step))}
    >
      if @has_machines {
        <g transform="translate(157 136)">
          <MachinePicture
            step={step}
            mark={game.shop.machines.mark(step)}
            sock={game.shop.floor.in_hand.get(:machine(step))}
          />
        </g>
      } else {
        <g transform="translate(42 8)">
          <ValleyWindow
            season={calendar.season_at(game.shop.now)}
            mills={game.shop.era().mills}
            is_upstream={step == :heel}
          />
        </g>
      }
      <g transform="translate({if @has_machines { 68 } else { 100 }} 136) scale(1.1)">
        <Heap socks={@pile}/>
      </g>
    </svg>
  </section>
}

fn describe(step: Step, machine: Model?) -> Text {
  beside = if machine is some(model) { "the {model.name}" } else { "no machine" }
  "The pile at the {step.name}, with {beside}"
}

// The next machine for this step, or why there's none.
view NextMachine(step: Step) {
  // The next mark takes this one's place on the button, so a double click could buy both.
  action buy() {
    skip if running

    game.buy(step)
    await sleep(600ms)
  }

  if game.shop.machines.next_for(step) is some(model) {
    if game.shop.year() < model.first_sold {
      <p>"A faster one comes in {model.first_sold}"</p>
    } else {
      // One that can't be afforded still takes the focus, so that its tip can be read.
      <button
        class="small spend"
        aria-label="Buy the {model.name} for {pounds(model.price)}"
        data-tip={sales_pitch(model)}
        aria-disabled={not game.shop.can_buy(model)}
        disabled={game.outcome is not none}
        on.click={if game.shop.can_buy(model) { buy() }}
      >
        <span>"Buy {model.name}"</span>
        <b>{pounds(model.price)}</b>
      </button>
    }
  } else if machines.is_made_for(step) {
    <p>"There's none faster"</p>
  } else {
    <p>"No machine can {step.verb}"</p>
  }
}

fn sales_pitch(model: Model) -> Text {
  a_year = calendar.ticks_per_year / model.ticks_per_sock
  knitters_rate = calendar.ticks_per_year * 100 / model.step.plain_stitches
  patterns = match (model.step, model.mark) {
    (:leg, 3) => " It can knit fancy legs too."
    (:leg, _) => " It can't knit fancy legs."
    else => ""
  }

  "Does {a_year} {model.step.plural} a year, where a knitter does about {knitters_rate}, and costs "
    + "{pounds(4 * model.upkeep_per_season)} a year to run.{patterns}"
}

fn know_how(count: Int) -> Text {
  match count {
    0 => "A lost art"
    1 => "1 knows how"
    else => "{count} know how"
  }
}
