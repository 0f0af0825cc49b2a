// Who does which job.
import ./crew { Crew }
import ./floor { Floor, Worker, chairs }
import ./machines { Machines }
import ./sock { Sock, Step }

// Who may do what, written apart from the code that decides it.
pub spec fn is_job_for(crew: Crew, machines: Machines, worker: Worker, sock: Sock) -> Bool {
  match worker {
    :knitter(chair) => {
      knows_step = crew.knitters[chair].skills[Int(sock.step)].level > 0
      match crew.knitters[chair].duty {
        :free => knows_step
        :posted(step) => knows_step and step == sock.step
        :learning(_) => false
      }
    }
    :machine(:heel) | :machine(:foot) => false
    :machine(step) => {
      mark_needed = if step == :leg and sock.design.style == :fancy { 3 } else { 1 }
      step == sock.step and machines.mark(step) >= mark_needed
    }
  }
}

pub fn can_do(crew: Crew, machines: Machines, worker: Worker, sock: Sock) -> Bool {
  claim result == is_job_for(crew, machines, worker, sock)

  match worker {
    :knitter(chair) => crew.knitters[chair].takes_on(sock.step)
    :machine(step) => sock.step == step and machines.can_do(sock)
  }
}

pub fn stitches_per_tick(crew: Crew, machines: Machines, worker: Worker, step: Step) -> Size {
  match worker {
    :knitter(chair) => crew.stitches_per_tick(chair, step)
    :machine(_) =>
      (machines.at(step) else panic("a missing machine has a sock")).stitches_per_tick()
  }
}

pub const workers: List<Worker> = [
  :machine(:cuff), :machine(:leg), :machine(:heel), :machine(:foot), :machine(:toe),
  :knitter(0), :knitter(1), :knitter(2), :knitter(3),
  :knitter(4), :knitter(5), :knitter(6), :knitter(7),
]

claim every worker: Worker { workers.has(worker) }

// Everyone who has a sock can do it, and nobody sits idle while one that they could do is waiting.
pub fn is_shared_out(floor: Floor, crew: Crew, machines: Machines) -> Bool {
  claim result == every worker: Worker {
    match floor.in_hand.get(worker) {
      some(held) => is_job_for(crew, machines, worker, held)
      none => every sock in floor.waiting { not is_job_for(crew, machines, worker, sock) }
    }
  }

  floor.in_hand.all((worker, held) => can_do(crew, machines, worker, held))
    and workers.all(worker => needs_no_job(floor, crew, machines, worker))
}

fn needs_no_job(floor: Floor, crew: Crew, machines: Machines, worker: Worker) -> Bool {
  floor.in_hand.has(worker) or floor.waiting.all(sock => not can_do(crew, machines, worker, sock))
}

// Takes back the socks that people may no longer work on, and gives every free worker a job. When
// several want the same sock, a posted knitter comes first, then a machine, then a free knitter.
pub fn share_out(edit floor: Floor, crew: Crew, machines: Machines) {
  claim is_shared_out(floor, crew, machines)
  claim floor.has_same_socks_as(old floor)

  for at, worker in workers {
    invariant every other, held in floor.in_hand {
      if workers[..at].has(other) { can_do(crew, machines, other, held) }
    }

    held = floor.in_hand.get(worker) else continue
    if not can_do(crew, machines, worker, held) { floor.put_down(worker) }
  }

  for chair in chairs {
    invariant every worker, held in floor.in_hand { can_do(crew, machines, worker, held) }

    is_posted = crew.knitters[chair].duty is :posted(_)
    if is_posted { offer(edit floor, crew, machines, :knitter(chair)) }
  }

  for at, worker in workers {
    invariant every other, held in floor.in_hand { can_do(crew, machines, other, held) }
    invariant every other in workers[..at] { needs_no_job(floor, crew, machines, other) }

    offer(edit floor, crew, machines, worker)
  }
}

// A free worker takes the longest waiting job that they know how to do.
fn offer(edit floor: Floor, crew: Crew, machines: Machines, worker: Worker) {
  claim if not (old floor).in_hand.has(worker) and floor.in_hand.get(worker) is some(taken) {
    every sock in old floor.waiting {
      if can_do(crew, machines, worker, sock) { taken.ready_since <= sock.ready_since }
    }
  }

  floor.take_job(worker, sock => can_do(crew, machines, worker, sock))
}
