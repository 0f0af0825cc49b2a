// Who does which job.
import ./crew { Crew }
import ./floor { Floor, Worker, chair_count }
import ./machines { Machines }
import ./sock { Design, Sock, Step }

// Who may do what, written apart from the code that decides it.
pub spec fn is_job_for(crew: Crew, machines: Machines, worker: Worker, sock: Sock) -> Bool {
  match worker {
    :knitter(chair) => {
      knows_step = crew.knitters[chair].skills[Int(sock.step)].level > 0
      match crew.knitters[chair].duty {
        :free => knows_step
        :posted(step) => knows_step and step == sock.step
        :learning(_) => false
      }
    }
    :machine(:heel) | :machine(:foot) => false
    :machine(step) => {
      mark_needed = if step == :leg and sock.design.style == :fancy { 3 } else { 1 }
      step == sock.step and machines.mark(step) >= mark_needed and not sock.design.is_hand_knitted
    }
  }
}

pub fn can_do(crew: Crew, machines: Machines, worker: Worker, sock: Sock) -> Bool {
  claim result == is_job_for(crew, machines, worker, sock)

  match worker {
    :knitter(chair) => crew.knitters[chair].takes_on(sock.step)
    :machine(step) => sock.step == step and machines.can_do(step, sock.design)
  }
}

// A step of such a sock that no knitter knows, and no machine in the workshop can do.
pub spec fn is_missing(crew: Crew, machines: Machines, design: Design, step: Step) -> Bool {
  mark_needed = if step == :leg and design.style == :fancy { 3 } else { 1 }
  has_machine = step is :cuff | :leg | :toe and machines.mark(step) >= mark_needed
  not crew.knows(step) and (design.is_hand_knitted or not has_machine)
}

// The steps that keep the workshop from making such socks, whoever is posted where.
pub fn missing_steps(crew: Crew, machines: Machines, design: Design) -> List<Step> {
  claim every step: Step { result.has(step) == is_missing(crew, machines, design, step) }

  Step.all.filter(step => not crew.knows(step) and not machines.can_do(step, design))
}

pub fn can_knit_fancy_legs(crew: Crew, machines: Machines) -> Bool {
  crew.knows(:leg) or machines.knits_patterns()
}

pub fn stitches_per_tick(crew: Crew, machines: Machines, worker: Worker, step: Step) -> Size {
  match worker {
    :knitter(chair) => crew.stitches_per_tick(chair, step)
    :machine(_) =>
      (machines.at(step) else panic("a missing machine has a sock")).stitches_per_tick()
  }
}

pub const workers: List<Worker> = [
  :machine(:cuff), :machine(:leg), :machine(:heel), :machine(:foot), :machine(:toe),
  :knitter(0), :knitter(1), :knitter(2), :knitter(3),
  :knitter(4), :knitter(5), :knitter(6), :knitter(7),
]

claim every worker: Worker { workers.has(worker) }

// Everyone who has a sock can do it, and nobody sits idle while one that they could do is waiting.
pub fn is_shared_out(floor: Floor, crew: Crew, machines: Machines) -> Bool {
  claim result == every worker: Worker {
    match floor.in_hand.get(worker) {
      some(held) => is_job_for(crew, machines, worker, held)
      none => every sock in floor.waiting { not is_job_for(crew, machines, worker, sock) }
    }
  }

  floor.in_hand.all((worker, held) => can_do(crew, machines, worker, held))
    and workers.all(worker => needs_no_job(floor, crew, machines, worker))
}

fn needs_no_job(floor: Floor, crew: Crew, machines: Machines, worker: Worker) -> Bool {
  floor.in_hand.has(worker) or floor.waiting.all(sock => not can_do(crew, machines, worker, sock))
}

// This worker hasn't passed this sock over: they can't do it, or they're still on the job that they
// had before, or they've taken one that has waited at least as long.
spec fn has_had_pick(
  before: Floor,
  after: Floor,
  crew: Crew,
  machines: Machines,
  worker: Worker,
  sock: Sock,
) -> Bool {
  if is_job_for(crew, machines, worker, sock) {
    after.in_hand.get(worker) is some(own)
      and (before.is_at_job(worker, own) or own.ready_since <= sock.ready_since)
  }
}

spec fn rank(crew: Crew, worker: Worker) -> Int {
  match worker {
    :knitter(chair) => if crew.knitters[chair].duty is :posted(_) { 0 } else { 2 }
    :machine(_) => 1
  }
}

// Nobody has passed over a sock that's still waiting, or one that went to a worker of a later rank.
pub spec fn went_in_turn(before: Floor, after: Floor, crew: Crew, machines: Machines) -> Bool {
  every worker: Worker {
    (every sock in after.waiting { has_had_pick(before, after, crew, machines, worker, sock) })
      and every other, taken in after.in_hand {
        if rank(crew, worker) < rank(crew, other) and not before.is_at_job(other, taken) {
          has_had_pick(before, after, crew, machines, worker, taken)
        }
      }
  }
}

// Nobody is made to drop a job that they can still do.
spec fn interrupts_nobody(before: Floor, after: Floor, crew: Crew, machines: Machines) -> Bool {
  every worker, held in before.in_hand {
    if is_job_for(crew, machines, worker, held) { after.in_hand.get(worker) == held }
  }
}

// Takes back the socks that people may no longer work on, and gives every free worker a job. When
// several want the same sock, a posted knitter comes first, then a machine, then a free knitter.
pub fn share_out(edit floor: Floor, crew: Crew, machines: Machines) {
  claim is_shared_out(floor, crew, machines)
  claim floor.has_same_socks_as(old floor)
  claim went_in_turn(old floor, floor, crew, machines)

  claim interrupts_nobody(old floor, floor, crew, machines)

  for at, worker in workers {
    invariant every other, held in floor.in_hand {
      if workers[..at].has(other) { can_do(crew, machines, other, held) }
    }

    invariant every other, held in floor.in_hand { old floor.in_hand.get(other) == held }

    invariant interrupts_nobody(old floor, floor, crew, machines)

    held = floor.in_hand.get(worker) else continue
    if not can_do(crew, machines, worker, held) { floor.put_down(worker) }
  }

  for chair in 0..chair_count {
    invariant interrupts_nobody(old floor, floor, crew, machines)
    invariant every worker, held in floor.in_hand { can_do(crew, machines, worker, held) }
    invariant every worker, held in floor.in_hand {
      (old floor).is_at_job(worker, held) or rank(crew, worker) == 0
    }

    invariant every worker: Worker {
      if rank(crew, worker) == 0 and worker is :knitter(done) and done < chair {
        every sock in floor.waiting { has_had_pick(old floor, floor, crew, machines, worker, sock) }
      }
    }

    invariant every worker, _ in floor.in_hand {
      every sock in floor.waiting { has_had_pick(old floor, floor, crew, machines, worker, sock) }
    }

    is_posted = crew.knitters[chair].duty is :posted(_)
    if is_posted { give_job(edit floor, crew, machines, :knitter(chair)) }
  }

  for at, worker in workers {
    invariant every other, held in floor.in_hand { can_do(crew, machines, other, held) }
    invariant interrupts_nobody(old floor, floor, crew, machines)
    invariant every other in workers[..at] { needs_no_job(floor, crew, machines, other) }
    invariant every other: Worker {
      if rank(crew, other) == 0 or workers[..at].has(other) or floor.in_hand.has(other) {
        every sock in floor.waiting { has_had_pick(old floor, floor, crew, machines, other, sock) }
      }
    }

    invariant every first: Worker {
      every other, taken in floor.in_hand {
        if rank(crew, first) < rank(crew, other) and not (old floor).is_at_job(other, taken) {
          has_had_pick(old floor, floor, crew, machines, first, taken)
        }
      }
    }

    give_job(edit floor, crew, machines, worker)
  }
}

// A free worker takes the longest waiting job that they know how to do.
fn give_job(edit floor: Floor, crew: Crew, machines: Machines, worker: Worker) {
  claim if not (old floor).in_hand.has(worker) and floor.in_hand.get(worker) is some(taken) {
    every sock in old floor.waiting {
      if can_do(crew, machines, worker, sock) { taken.ready_since <= sock.ready_since }
    }
  }

  floor.take_job(worker, sock => can_do(crew, machines, worker, sock))
}
