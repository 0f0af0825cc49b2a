import ./names { hannah, jonas, martha }
import ./sock { Design, Style }

fn floor_with_one_leg(style: Style) -> Floor {
  var floor = Floor()
  floor.begin_sock(Design { style, yarn: :moss }, 0)
  floor.take_job(:knitter(martha), _ => true)
  _ = floor.work(:knitter(martha), 2200, 1)
  floor
}

fn leg_frame() -> Machines {
  var machines = Machines()
  frame = copy (machines.next_for(:leg) else panic("there's no leg frame"))
  machines.install(frame)
  machines
}

test "a machine gets a plain leg before a free knitter does" {
  var floor = floor_with_one_leg(:plain)
  share_out(edit floor, Crew(), leg_frame())
  expect floor.in_hand.keys() == [:machine(:leg)]
}

test "a posted knitter gets it before the machine does" {
  var floor = floor_with_one_leg(:plain), crew = Crew()
  crew.post(hannah, :leg)
  share_out(edit floor, crew, leg_frame())
  expect floor.in_hand.keys() == [:knitter(hannah)]
}

test "a treadle frame leaves a fancy leg to the knitters" {
  var floor = floor_with_one_leg(:fancy)
  share_out(edit floor, Crew(), leg_frame())
  expect floor.in_hand.keys() == [:knitter(martha)]
}

test "a knitter who's posted elsewhere hands their sock on" {
  var floor = floor_with_one_leg(:plain), crew = Crew()
  share_out(edit floor, crew, Machines())
  crew.post(martha, :heel)
  share_out(edit floor, crew, Machines())
  expect floor.in_hand.keys() == [:knitter(jonas)]
}

test "no machine takes a hand-knitted sock, though it takes a fancy one at the same step" {
  var bought = Machines()
  step = each(Step.cuff, :leg, :toe)
  bought.install(machines.find(step, 3) else panic("there's no such machine"))
  for is_hand_knitted in [true, false] {
    var sock = Sock(0, Design { style: :fancy, yarn: :moss, is_hand_knitted }, 0)
    while sock.step != step { sock.knit(10_000, 0) }
    expect can_do(Crew(), bought, :machine(step), sock) == not is_hand_knitted
  }
}
