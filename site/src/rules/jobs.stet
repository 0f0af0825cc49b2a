// Who does which job.
import ./crew { Crew }
import ./floor { Floor, Worker, chairs }
import ./machines { Machines }
import ./sock { Sock, Step }

pub fn can_do(crew: Crew, machines: Machines, worker: Worker, sock: Sock) -> Bool {
  claim match worker {
    :knitter(chair) => {
      knitter = crew.knitters[chair]
      if result {
        knitter.knows(sock.step)
      } else {
        not knitter.knows(sock.step) or knitter.duty != :free
      }
    }
    :machine(_) => not result or sock.step != :heel
  }

  match worker {
    :knitter(chair) => crew.knitters[chair].takes_on(sock.step)
    :machine(step) => sock.step == step and machines.can_do(sock)
  }
}

pub fn stitches_per_tick(crew: Crew, machines: Machines, worker: Worker, step: Step) -> Size {
  match worker {
    :knitter(chair) => crew.stitches_per_tick(chair, step)
    :machine(_) =>
      (machines.at(step) else panic("a missing machine has a sock")).stitches_per_tick()
  }
}

pub const workers: List<Worker> = [
  :machine(:cuff), :machine(:leg), :machine(:heel), :machine(:foot), :machine(:toe),
  :knitter(0), :knitter(1), :knitter(2), :knitter(3),
  :knitter(4), :knitter(5), :knitter(6), :knitter(7),
]

claim every worker: Worker { workers.has(worker) }

// Everyone who has a sock can do it, and nobody sits idle while one that they could do is waiting.
pub fn is_shared_out(floor: Floor, crew: Crew, machines: Machines) -> Bool {
  floor.in_hand.all((worker, held) => can_do(crew, machines, worker, held))
    and workers.all(worker => needs_no_job(floor, crew, machines, worker))
}

fn needs_no_job(floor: Floor, crew: Crew, machines: Machines, worker: Worker) -> Bool {
  floor.in_hand.has(worker) or floor.waiting.all(sock => not can_do(crew, machines, worker, sock))
}

// Takes back the socks that people may no longer work on, and gives every free worker a job. When
// several want the same sock, a posted knitter comes first, then a machine, then a free knitter.
pub fn share_out(edit floor: Floor, crew: Crew, machines: Machines) {
  claim is_shared_out(floor, crew, machines)
  claim floor.has_same_socks_as(old floor)

  for at, worker in workers {
    invariant every other, held in floor.in_hand {
      if workers[..at].has(other) { can_do(crew, machines, other, held) }
    }

    held = floor.in_hand.get(worker) else continue
    if not can_do(crew, machines, worker, held) { floor.put_down(worker) }
  }

  for chair in chairs {
    invariant every worker, held in floor.in_hand { can_do(crew, machines, worker, held) }

    is_posted = crew.knitters[chair].duty is :posted(_)
    if is_posted { offer(edit floor, crew, machines, :knitter(chair)) }
  }

  for at, worker in workers {
    invariant every other, held in floor.in_hand { can_do(crew, machines, other, held) }
    invariant every other in workers[..at] { needs_no_job(floor, crew, machines, other) }

    offer(edit floor, crew, machines, worker)
  }
}

// A free worker takes the longest waiting job that they know how to do.
fn offer(edit floor: Floor, crew: Crew, machines: Machines, worker: Worker) {
  claim if not (old floor).in_hand.has(worker) and floor.in_hand.get(worker) is some(taken) {
    every sock in old floor.waiting {
      if can_do(crew, machines, worker, sock) { taken.ready_since <= sock.ready_since }
    }
  }

  floor.take_job(worker, sock => can_do(crew, machines, worker, sock))
}
