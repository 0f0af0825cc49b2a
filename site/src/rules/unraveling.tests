import ./names { jonas, martha }
import ./players { Player }
import ./sock { Design }

test "hand-knitted socks that need a lost step are unraveled, waiting or in hand" {
  crew = Player { heel_turners: 6, mix: 0, best_mark: 3 }.play_until(1930).crew
  expect Step.all.filter(step => crew.knows(step)) == [:heel, :foot]

  var floor = Floor()
  for is_hand_knitted in [true, true, false] {
    floor.begin_sock(Design { style: :fancy, yarn: :moss, is_hand_knitted }, 0)
  }

  floor.take_job(:knitter(martha), _ => true)
  unravel_hand_knitted(edit floor, crew)
  expect floor.in_hand.is_empty() and floor.waiting.map(sock => sock.id) == [2]
}

test "hand-knitted socks go at a season's end, and fancy ones at any tick, but only from a pile" {
  crew = Player { heel_turners: 6, mix: 0, best_mark: 3 }.play_until(1930).crew
  (now, left) = each((1, [0, 1].list()), (ticks_per_season, [1].list()))

  var floor = Floor()
  for is_hand_knitted in [true, false, false] {
    floor.begin_sock(Design { style: :fancy, yarn: :moss, is_hand_knitted }, 0)
  }

  for chair in [martha, jonas] { floor.take_job(:knitter(chair), _ => true) }
  var mix: Mix = 2
  unravel_hopeless(edit floor, edit mix, crew, Machines(), now)
  expect mix == 0
  expect floor.waiting.is_empty() and floor.in_hand.values().map(sock => sock.id) == left
}
