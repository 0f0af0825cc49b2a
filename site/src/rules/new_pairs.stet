// Which pairs the workshop begins: those that an order is short of, or else those of the mix.
import ./floor { Floor, Worker }
import ./order_book { Order }
import ./sock { Design, Sock, Step, Yarn }

// The workshop always has this many socks under way, so they heap up wherever it's slowest.
pub const floor_space = 48

// How many of every four pairs are fancy.
pub type Mix = Int where 0 <= it <= 4

// The yarns take turns, and the fancy pairs are spread among the plain ones.
pub fn design_of_pair(number: Int, mix: Mix) -> Design {
  claim if mix == 0 { result.style == :plain }
  claim if mix == 4 { result.style == :fancy }
  claim not result.is_hand_knitted

  is_fancy = [0, 2, 1, 3][number.floor_mod(4)] < mix
  Design { style: if is_fancy { :fancy } else { :plain }, yarn: Yarn.all[number.floor_mod(5)] }
}

// The pairs that were finished in this tick have left the floor, and are about to be delivered.
fn is_short(order: Order, floor: Floor, finished: [Design]) -> Bool {
  design = order.customer.design()
  delivered = order.received() + finished.count(pair => pair == design)
  2 * delivered + floor.count_of(design) < 2 * order.customer.pairs
}

// The short order that's due soonest takes the place, and the turn, of the mix's next pair.
fn next_design(floor: Floor, orders: [Order], finished: [Design], mix: Mix) -> Design {
  claim if orders.any(order => is_short(order, floor, finished)) {
    any chosen in orders {
      result == chosen.customer.design()
        and is_short(chosen, floor, finished)
        and every other in orders {
          if is_short(other, floor, finished) { chosen.customer.due <= other.customer.due }
        }
    }
  } else {
    result == design_of_pair(floor.socks_begun / 2, mix)
  }

  short = orders.filter(order => is_short(order, floor, finished))
  soonest = short.min_by(order => order.customer.due)
  soonest?.customer.design() else design_of_pair(floor.socks_begun / 2, mix)
}

// Begins pairs until the floor is full, and returns how many.
pub fn fill(edit floor: Floor, orders: [Order], finished: [Design], mix: Mix, now: Int) -> Int {
  claim identical(floor.in_hand, old floor.in_hand) and floor.odd_socks == old floor.odd_socks
  claim result >= 0 and floor.socks_begun == old floor.socks_begun + 2 * result
  claim floor.pairs_made == old floor.pairs_made
  claim every sock: Sock {
    if (old floor).holds(sock) { floor.holds(sock) }
  }

  claim every sock in floor.waiting {
    (old floor.waiting).has(sock) or (sock.is_just_begun(now) and sock.id >= old floor.socks_begun)
  }

  pairs = max(0, floor_space - floor.unfinished_count()) / 2
  for _ in 0..pairs {
    design = next_design(floor, orders, finished, mix)
    floor.begin_sock(design, now)
    floor.begin_sock(design, now)
  }

  pairs
}

// The game opens on a workshop that's already busy, with socks at every step. If they all began at
// the cuff, they'd go round as one great wave for years.
pub fn opening_floor(mix: Mix) -> Floor {
  var floor = Floor()
  for id in 0..floor_space {
    (pair, tick) = (id / 2, id - floor_space)
    floor.begin_sock(design_of_pair(pair, mix), tick)
    for _ in 0..(pair + pair / 5) % Step.all.size { knit_one_step(edit floor, id, tick) }
  }

  floor
}

fn knit_one_step(edit floor: Floor, id: Int, tick: Int) {
  floor.take_job(:knitter(0), sock => sock.id == id)
  _ = floor.work(:knitter(0), Step.leg.fancy_stitches, tick)
}

test "the mix says how many of every four pairs are fancy" (mix: Mix, first: u32) {
  designs = List.filled_by(4, at => design_of_pair(first + at, mix))
  expect designs.count(design => design.style == :fancy) == mix
}

expect Step.all.map(step => opening_floor(1).pile(step).size) == [10, 10, 10, 8, 10]
