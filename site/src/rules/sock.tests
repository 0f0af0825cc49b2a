const plain = Design { style: :plain, yarn: :moss }
const fancy = Design { style: :fancy, yarn: :moss }

test "a sock goes from cuff to toe a step at a time, however fast it's knitted" {
  var sock = Sock(1, plain, 0), steps = List<Step>()
  while not sock.is_finished() {
    steps.push(sock.step)
    sock.knit(1_000_000, 0)
  }

  expect steps == [:cuff, :leg, :heel, :foot, :toe]
}

fn ticks_to_knit(design: Design) -> Int {
  var sock = Sock(1, design, 0), ticks = 0
  while not sock.is_finished() {
    ticks += 1
    sock.knit(100, ticks)
  }

  ticks
}

expect ticks_to_knit(plain) == 120
expect ticks_to_knit(fancy) == 166
