// A pile of half-made socks.
import ../rules/new_pairs { floor_space }
import ../rules/sock { Sock }
import ./sock_picture { StillSock }

data Spot { x: Int, y: Int }

// The places in a mound, from the middle of its base outward.
const spots: List<Spot> = mound()

fn mound() -> List<Spot> {
  var found = List<Spot>()
  for row in 0..floor_space / 4 {
    for column in -5..=5 {
      found.push(Spot { x: 16 * column + 8 * (row % 2), y: -12 * row })
    }
  }

  found.sort_by(spot => spot.x * spot.x / 70 + spot.x.abs() / 2 - spot.y)
  found.truncate(floor_space)
  found
}

// Keeps each sock where it lay. The top one drops into any gap, and new ones go on top.
fn settle(heap: [Sock], socks: [Sock]) -> List<Sock> {
  var settled = heap.list()
  for at in reverse 0..heap.size {
    if not socks.any(sock => sock.id == heap[at].id) { settled.swap_remove(at) }
  }

  settled + socks.filter(sock => not heap.any(other => other.id == sock.id))
}

// The origin is the middle of the heap's base.
pub view Heap(socks: List<Sock>) {
  var heap = socks

  task follow_pile {
    restart on socks

    @heap = settle(@heap, socks)
  }

  <g class="heap">
    for at, sock in @heap key sock.id {
      spot = spots[at]
      <g class="lying" style.translate="{spot.x}px {spot.y - 10}px">
        <g class="dropping">
          <g transform={lie(sock)}>
            <StillSock design={sock.design} steps_done={Int(sock.step)}/>
          </g>
        </g>
      </g>
    }
  </g>
}

// Each sock lies on one side or the other, at a tilt of its own.
fn lie(sock: Sock) -> Text {
  tilt = sock.id * 37 % 70 - 35
  side = if sock.id % 3 == 0 { -90 } else { 90 }
  middle = [7, 4, 13, 19, 20][Int(sock.step)]
  size = if sock.step == :leg { 1.4 } else { 1.05 }
  "rotate({side + tilt}) scale({size}) translate(-7 -{middle})"
}

test "when a sock is taken, the top one drops into its place and the rest stay put" {
  [a, b, c, d, e, ..] = new_pairs.opening_floor(0).waiting else panic("the floor is bare")
  expect settle([a, b, c, d], [b, c, d, e]) == [d, b, c, e]
  expect settle([a, b], []).is_empty()
}
