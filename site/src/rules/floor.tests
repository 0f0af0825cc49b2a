import ./names { jonas, martha }

const red = Design { style: :plain, yarn: :madder }
const blue = Design { style: :plain, yarn: :indigo }
const fancy_red = Design { style: :fancy, yarn: :madder }

// Knits one whole sock on a floor that has no others waiting.
fn make(edit floor: Floor, design: Design) -> Pair? {
  floor.begin_sock(design, 0)
  var pair: Pair? = none
  for _ in Step.all {
    expect pair is none
    floor.take_job(:knitter(martha), _ => true)
    pair = floor.work(:knitter(martha), 10_000, 0)
  }

  pair
}

test "a sock waits on the line until one of the same style and yarn is finished" {
  var floor = Floor()
  expect make(edit floor, red) is none
  expect make(edit floor, blue) is none
  expect make(edit floor, fancy_red) is none
  expect make(edit floor, red).map(pair => (pair.left.id, pair.right.id)) == some((0, 3))
  expect floor.odd_socks.map(sock => sock.design) == [blue, fancy_red]
  expect floor.pairs_made == 1
}

test "a worker passes over older socks that they can't do" {
  var floor = Floor()
  floor.begin_sock(fancy_red, 1)
  floor.begin_sock(red, 7)
  floor.begin_sock(blue, 3)
  floor.take_job(:knitter(martha), sock => sock.design.style == :plain)
  floor.take_job(:knitter(jonas), sock => sock.step == :heel)
  expect floor.in_hand.get(:knitter(martha))?.design == blue
  expect not floor.in_hand.has(:knitter(jonas))
}

test "a sock that's put down keeps its stitches and its turn" {
  var floor = Floor()
  floor.begin_sock(red, 1)
  floor.begin_sock(blue, 2)
  floor.take_job(:knitter(martha), _ => true)
  _ = floor.work(:knitter(martha), 500, 3)
  floor.put_down(:knitter(martha))
  floor.take_job(:knitter(jonas), _ => true)
  expect floor.in_hand.get(:knitter(jonas)).map(sock => (sock.design, sock.stitches))
    == some((red, 500))
}

test "a sock that finishes a step goes to the back of the queue" {
  var floor = Floor()
  floor.begin_sock(red, 1)
  floor.begin_sock(blue, 2)
  floor.take_job(:knitter(martha), _ => true)
  _ = floor.work(:knitter(martha), 2200, 9)
  expect floor.pile(:leg).map(sock => sock.design) == [red]
  floor.take_job(:knitter(martha), _ => true)
  expect floor.in_hand.get(:knitter(martha))?.design == blue
}

test "unraveling takes only the hopeless socks" {
  var floor = Floor()
  floor.begin_sock(red, 0)
  floor.begin_sock(fancy_red, 0)
  floor.unravel(sock => sock.design.style == :fancy)
  expect floor.waiting.map(sock => sock.design) == [red] and floor.socks_unraveled == 1
}

test "a hand-knitted sock matches only another that's hand-knitted" {
  var floor = Floor()
  hand_knitted = Design { ..fancy_red, is_hand_knitted: true }
  expect make(edit floor, fancy_red) is none and make(edit floor, hand_knitted) is none
  expect make(edit floor, hand_knitted).map(pair => (pair.left.id, pair.right.id)) == some((1, 2))
}
