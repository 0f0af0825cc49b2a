// Where every sock is: waiting in a pile, being worked on, or hanging on the line for its match.
import json { Json }

import ./sock { Design, Sock, Step }

pub const chair_count = 8

pub type Chair = Int where 0 <= it < chair_count

pub const chairs: [Chair; chair_count] = [0, 1, 2, 3, 4, 5, 6, 7]

// A machine is known by the step that it does.
pub type Worker = knitter(Chair) | machine(Step)

pub type Floor {
  pub readonly waiting: List<Sock> = [],
  pub readonly in_hand: Map<Worker, Sock> = Map(),
  pub readonly odd_socks: List<Sock> = [],
  pub readonly socks_begun: Int = 0,
  pub readonly pairs_made: Int = 0,
  pub readonly socks_unraveled: Int = 0,
}
  // No sock is lost, and none comes from nowhere.
  claim @socks_begun
    == @waiting.size + @in_hand.size + @odd_socks.size + 2 * @pairs_made + @socks_unraveled
  // Only finished socks hang on the line, and no two of them would make a pair.
  claim every sock in @odd_socks { sock.is_finished() }
  // allow(slow-guard): the line has room for one sock of each of thirteen designs.
  claim every later in 0..@odd_socks.size {
    every earlier in 0..later { @odd_socks[earlier].design != @odd_socks[later].design }
  }

// Wherever on the floor it is.
pub spec fn Floor.holds(self, sock: Sock) -> Bool {
  @waiting.has(sock) or @odd_socks.has(sock) or any _, held in @in_hand { held == sock }
}

pub spec fn Floor.holds_what_follows(self, before: Sock, now: Int) -> Bool {
  any sock: Sock { @holds(sock) and sock.follows(before, now) }
}

// Whether this worker already has this sock in hand, at this step.
pub spec fn Floor.is_at_job(self, worker: Worker, sock: Sock) -> Bool {
  @in_hand.get(worker) is some(held) and held.id == sock.id and held.step == sock.step
}

// Someone is at the toe of a sock of this design.
pub spec fn Floor.is_finishing(self, design: Design) -> Bool {
  any _, held in @in_hand { held.step == :toe and held.design == design }
}

// What became of a worker's sock: they still have it, they've passed it on, or it was at the toe.
pub spec fn Floor.has_kept(self, worker: Worker, held: Sock, now: Int) -> Bool {
  match @in_hand.get(worker) {
    some(sock) => sock.follows(held, now) and sock.step == held.step
    none => held.step == :toe or any sock in @waiting { sock.follows(held, now) }
  }
}

// Socks may have changed hands, but each is just as it was, and none has come or gone.
pub spec fn Floor.has_same_socks_as(self, before: Floor) -> Bool {
  @odd_socks == before.odd_socks
    and (@socks_begun, @pairs_made) == (before.socks_begun, before.pairs_made)
    and @socks_unraveled == before.socks_unraveled
    and every sock: Sock { @holds(sock) == before.holds(sock) }
}

// Each sock is as it was, or is new and at the cuff, or was in someone's hands and has gone on by
// at most one step.
pub spec fn Floor.follows(self, before: Floor, now: Int) -> Bool {
  every sock: Sock {
    if @holds(sock) {
      before.holds(sock)
        or (sock.is_just_begun(now) and sock.id >= before.socks_begun)
        or any _, held in before.in_hand { sock.follows(held, now) }
    }
  }
}

pub data Pair { left: Sock, right: Sock }

pub Floor is Json

pub fn Floor.new() -> Floor { Floor {} }

pub fn Floor.pile(self, step: Step) -> List<Sock> { @waiting.filter(sock => sock.step == step) }

pub fn Floor.unfinished_count(self) -> Int { @waiting.size + @in_hand.size }

// The socks of this design that are under way or on the line.
pub fn Floor.count_of(self, design: Design) -> Int {
  @waiting.count(sock => sock.design == design)
    + @in_hand.count((_, sock) => sock.design == design)
    + @odd_socks.count(sock => sock.design == design)
}

// Puts the wool for one sock in the first pile.
pub fn Floor.begin_sock(edit self, design: Design, now: Int) {
  claim @waiting == old @waiting + [Sock(old @socks_begun, design, now)]
  claim identical(self, Floor { ..old self, waiting: @waiting, socks_begun: @socks_begun })

  @waiting.push(Sock(@socks_begun, design, now))
  @socks_begun += 1
}

// A worker whose hands are empty takes the longest waiting sock that they can do.
pub fn Floor.take_job(edit self, worker: Worker, can_do: pure fn(Sock) -> Bool) {
  spec finds_job = not (old @in_hand).has(worker) and (old @waiting).any(can_do)
  claim @has_same_socks_as(old self)
  claim if not finds_job { identical(self, old self) }
  claim if finds_job {
    @in_hand.get(worker) is some(taken)
      and can_do(taken)
      and (old @waiting).has(taken)
      and every sock in old @waiting { not can_do(sock) or taken.ready_since <= sock.ready_since }
  }

  if @in_hand.has(worker) { return }
  at = longest_waiting(@waiting, can_do) else return
  @in_hand[worker] = @waiting.remove(at)
}

// Of socks that have waited equally long, this picks the one that joined the pile first.
fn longest_waiting(socks: [Sock], can_do: pure fn(Sock) -> Bool) -> Int? {
  var best: Int? = none
  for at, sock in socks {
    if not can_do(sock) { continue }
    if best is some(other) and socks[other].ready_since <= sock.ready_since { continue }
    best = at
  }

  best
}

// The sock keeps its stitches and its place in the queue.
pub fn Floor.put_down(edit self, worker: Worker) {
  claim @has_same_socks_as(old self) and not @in_hand.has(worker)
  claim every other: Worker {
    other == worker or @in_hand.get(other) == old @in_hand.get(other)
  }

  sock = @in_hand.swap_remove(worker) else return
  @waiting.push(sock)
}

// Adds stitches to a worker's sock, and passes it on if that ends its step. Returns the pair that
// it completes, if any.
pub fn Floor.work(edit self, worker: Worker, stitches: Size, now: Int) -> Pair? {
  claim if result is some(pair) {
    pair.left.design == pair.right.design and pair.left.is_finished() and pair.right.is_finished()
  }

  claim if result is some(pair) { (old @odd_socks).has(pair.left) and not @in_hand.has(worker) }
  claim @pairs_made == old @pairs_made + (if result is none { 0 } else { 1 })

  // The worker's own sock is the only one that changes, and no sock leaves but in the pair.
  spec held = old @in_hand.get(worker)
  claim every sock: Sock {
    if @holds(sock) {
      old @holds(sock) or (held is some(was) and sock.follows(was, now))
    }
  }

  claim if result is some(pair) {
    held is some(was) and pair.right.follows(was, now) and was.step == :toe
  }

  claim if held is some(was) { @has_kept(worker, was, now) } else { identical(self, old self) }

  claim @waiting.starts_with(old @waiting)
  claim every odd in old @odd_socks { @odd_socks.has(odd) or result?.left == odd }
  claim every other: Worker {
    other == worker or @in_hand.get(other) == old @in_hand.get(other)
  }

  var sock = @in_hand.swap_remove(worker) else return none
  step = sock.step
  sock.knit(stitches, now)
  if sock.is_finished() {
    if @odd_socks.find_where(odd => odd.design == sock.design) is some(at) {
      @pairs_made += 1
      return Pair { left: @odd_socks.remove(at), right: sock }
    }

    @odd_socks.push(sock)
  } else if sock.step == step {
    @in_hand[worker] = sock
  } else {
    @waiting.push(sock)
  }

  none
}

pub fn Floor.unravel(edit self, is_hopeless: pure fn(Sock) -> Bool) {
  claim @waiting == (old @waiting).filter(sock => not is_hopeless(sock))
  claim identical(self, Floor { ..old self, waiting: @waiting, socks_unraveled: @socks_unraveled })

  before = @waiting.size
  @waiting.retain(sock => not is_hopeless(sock))
  @socks_unraveled += before - @waiting.size
}
