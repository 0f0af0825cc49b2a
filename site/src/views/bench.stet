// One step's stretch of the long table, with the socks that are waiting for it.
import ../game
import ../rules/sock { Step }
import ./heap { Heap }
import ./sock_picture { StepIcon }

pub view Bench(step: Step) {
  live pile = game.shop.floor.pile(step)
  live knowers = game.shop.crew.who_knows(step).size

  <section id="bench-{step.name}" aria-label={step.title}>
    <header>
      <StepIcon step={step}/>
      <div>
        <h2>{step.title}</h2>
        <p class="knowers" class.few={@knowers <= 1}>{know_how(@knowers)}</p>
      </div>
      <p class="waiting"><b>"{@pile.size}"</b>" waiting"</p>
    </header>
    <svg viewBox="0 0 200 136" role="img" aria-label="The pile at the {step.name}">
      <g transform="translate(100 136) scale(1.15)"><Heap socks={@pile}/></g>
    </svg>
  </section>
}

fn know_how(count: Int) -> Text {
  match count {
    0 => "A lost art"
    1 => "1 knows how"
    else => "{count} know how"
  }
}
