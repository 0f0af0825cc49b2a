// Socks that can no longer be finished are unraveled, or they'd take up room on the floor for good.
import ./calendar { ticks_per_season }
import ./crew { Crew }
import ./floor { Floor }
import ./jobs
import ./machines { Machines }
import ./new_pairs { Mix }
import ./promises { is_beyond_saving, is_lost_hand_knitting }
import ./sock { Sock, Step }

// It's called at every tick, once any skills have faded. The two kinds go at different times.
pub fn unravel_hopeless(
  edit floor: Floor,
  edit mix: Mix,
  crew: Crew,
  machines: Machines,
  now: Size,
) {
  claim every sock: Sock {
    if (old floor).holds(sock) { floor.holds(sock) or is_beyond_saving(sock, crew, machines) }
  }

  // No sock appears, and nobody is given one.
  claim every sock: Sock {
    if floor.holds(sock) { (old floor).holds(sock) }
  }

  claim every worker, held in floor.in_hand { old floor.in_hand.get(worker) == held }
  claim floor.socks_begun == old floor.socks_begun and floor.pairs_made == old floor.pairs_made

  // A step is only lost at a season's end, and the hand-knitted socks that need it all go then.
  if now % ticks_per_season == 0 { unravel_hand_knitted(edit floor, crew) }

  // A fancy sock goes only from a pile, so one whose cuff was in hand goes at some later tick.
  if not jobs.can_knit_fancy_legs(crew, machines) {
    floor.unravel(needs_fancy_leg)

    // Any more that were begun would be hopeless too.
    mix = 0
  }
}

// Takes away the hand-knitted socks that can no longer be finished, even from someone's hands.
fn unravel_hand_knitted(edit floor: Floor, crew: Crew) {
  claim every sock: Sock {
    if floor.holds(sock) { (old floor).holds(sock) }
  }

  claim every sock: Sock {
    if (old floor).holds(sock) { floor.holds(sock) or needs_lost_art(sock, crew) }
  }

  claim every worker, held in floor.in_hand { old floor.in_hand.get(worker) == held }
  claim floor.socks_begun == old floor.socks_begun and floor.pairs_made == old floor.pairs_made

  for worker in jobs.workers {
    invariant floor.has_same_socks_as(old floor)

    held = floor.in_hand.get(worker) else continue
    if needs_lost_art(held, crew) { floor.put_down(worker) }
  }

  floor.unravel(sock => needs_lost_art(sock, crew))
}

fn needs_lost_art(sock: Sock, crew: Crew) -> Bool {
  claim result == is_lost_hand_knitting(sock, crew)

  sock.design.is_hand_knitted and Step.all[Int(sock.step)..].any(step => not crew.knows(step))
}

fn needs_fancy_leg(sock: Sock) -> Bool { sock.design.style == :fancy and sock.step is :cuff | :leg }
