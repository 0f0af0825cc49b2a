// A thread from each knitter's hands to the pile that their sock came from. When they all lead to
// one pile, that's the step that the workshop is waiting on.
import ../game
import ../rules/floor { Chair, chairs }
import ../rules/sock { Step }

// These follow the grids in app.css, where the market is half as wide again as a bench.
const chair_width = 150
const bench_width = 8 * chair_width * 2 / 13

pub view Threads() {
  <svg viewBox="0 0 1200 150" aria-hidden="true">
    for chair in chairs {
      sock = game.shop.floor.in_hand.get(:knitter(chair)) else continue
      <path class="thread yarn-{sock.design.yarn.name}" d={course(chair, sock.step)}/>
    }
  </svg>
}

// It sags from the table's edge, and comes down on whichever side of the chair is nearer.
fn course(chair: Chair, step: Step) -> Text {
  start = Int(step) * bench_width + bench_width / 2 + 5 * chair - 18
  hands = chair * chair_width + chair_width / 2
  side = if start < hands { -1 } else { 1 }
  shoulder = hands + 56 * side
  "M{start} 0C{start} 34 {shoulder} 4 {shoulder} 64Q{shoulder} 112 {hands} 104"
}
