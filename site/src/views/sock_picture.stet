// A sock at any point in its making. It's 32 wide and 44 tall, and hangs from the origin.
import ../rules/sock { Design, Sock, Step }

table Part | outline: Str                  | grows_from: Int | grows_down: Bool {
  cuff     | "M0 0h14v7H0z"                | 0               | true
  leg      | "M0 7h14v19H0z"               | 7               | true
  heel     | "M0 26v5q0 7 10 9l4-14z"      | 26              | true
  foot     | "M14 26l11 3l-3.5 14L10 40z"  | 12              | false
  toe      | "M25 29c9 2.5 6 16.5-3.5 14z" | 23              | false
}

const ribbing = "M2.8 1v5M5.6 1v5M8.4 1v5M11.2 1v5"

const fair_isle = "M0 12l2.3-2.5 2.4 2.5 2.3-2.5 2.3 2.5 2.4-2.5 2.3 2.5"
  + "M0 23.5l2.3-2.5 2.4 2.5 2.3-2.5 2.3 2.5 2.4-2.5 2.3 2.5"
  + "M3.5 14.5l2 2-2 2-2-2zM10.5 14.5l2 2-2 2-2-2z"

// The steps that are done, and as much of the next as has been knitted.
pub view GrowingSock(sock: Sock) {
  // A row or two is always drawn, so that a sock that has just been cast on can be seen.
  live done = max(0.2, F64(sock.stitches) / F64(sock.stitches_needed()))

  <Wool design={sock.design}>
    for part in Part.all[..Int(sock.step)] { <Piece part={part}/> }
    <g transform={growth(Part.all[Int(sock.step)], @done)}>
      <Piece part={Part.all[Int(sock.step)]}/>
    </g>
  </Wool>
}

fn growth(part: Part, done: F64) -> Text {
  (scale, shift) = (done.to_fixed(2), (F64(part.grows_from) * (1.0 - done)).to_fixed(1))
  if part.grows_down {
    "matrix(1 0 0 {scale} 0 {shift})"
  } else {
    "matrix({scale} 0 0 1 {shift} 0)"
  }
}

// One that hasn't been begun is a ball of wool.
pub view StillSock(design: Design, steps_done: Int) {
  <Wool design={design}>
    if steps_done == 0 {
      <circle class="ball" cx="7" cy="7" r="9"/>
      <path class="winding" d="M0 2q9 1 13 11M-1.5 6.5q7 1 10.5 9M4-1q8 2 11.5 9"/>
    }
    for part in Part.all[..steps_done] { <Piece part={part}/> }
  </Wool>
}

// Gives a sock its colors, and ties a bow on one that's hand-knitted.
view Wool(design: Design, children: view()) {
  <g
    class="sock yarn-{design.yarn.name}"
    class.fancy={design.style == :fancy}
    class.hand-knitted={design.is_hand_knitted}
  >
    children()
    if design.is_hand_knitted { <path class="bow" d="M7 2l-9-5v10zl9-5v10z"/> }
  </g>
}

view Piece(part: Part) {
  <path class="piece {part.name}" d={part.outline}/>
  if part == :cuff { <path class="ribbing" d={ribbing}/> }
  if part == :leg { <path class="pattern" d={fair_isle}/> }
}

// A pale sock with one step picked out.
pub view StepIcon(step: Step) {
  <svg class="icon-of-step" viewBox="-2 -2 36 48" aria-hidden="true">
    for part in Part.all {
      <path class.picked={Int(part) == Int(step)} d={part.outline}/>
    }
  </svg>
}
