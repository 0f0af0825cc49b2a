// The machines that can be bought. Each step has at most one, and a faster mark replaces it.
import json { Json }

import ./sock { Design, Step, Style }

// Mark 0 is no machine at all.
pub type Mark = Int where 0 <= it <= 3

pub data Model {
  step: Step,
  mark: Mark,
  name: Text,
  price: Int,
  first_sold: Int,
  ticks_per_sock: Int,
  upkeep_per_season: Int,
}

const catalog: List<Model> = [
  model(:cuff, 1, "treadle ribber", 100),
  model(:cuff, 2, "steam ribber", 300),
  model(:cuff, 3, "electric ribber", 400),
  model(:leg, 1, "treadle frame", 260),
  model(:leg, 2, "steam frame", 550),
  model(:leg, 3, "Jacquard frame", 750),
  model(:toe, 1, "treadle seamer", 110),
  model(:toe, 2, "steam seamer", 280),
  model(:toe, 3, "electric seamer", 350),
]

// Machines of the same mark come out in the same year, keep pace with each other, and cost the same
// to run.
fn model(step: Step, mark: Mark, name: Str, price: Int) -> Model {
  Model {
    step,
    mark,
    name,
    price,
    first_sold: [1880, 1896, 1912][mark - 1],
    ticks_per_sock: [10, 6, 4][mark - 1],
    upkeep_per_season: [2, 4, 6][mark - 1],
  }
}

pub fn Model.stitches_per_tick(self) -> Size { @step.plain_stitches.ceil_div(@ticks_per_sock) }

pub fn is_made_for(step: Step) -> Bool { step is :cuff | :leg | :toe }

pub type Machines { marks: [Mark; 5] }

pub Machines is Json

pub fn Machines.new() -> Machines {
  claim every step: Step { result.mark(step) == 0 }

  Machines { marks: [0; 5] }
}

pub fn Machines.mark(self, step: Step) -> Mark { @marks[Int(step)] }

// How many of the workshop's purchases make socks of this style cheaper to turn out.
pub fn Machines.count_for(self, style: Style) -> Size {
  match style {
    :plain => Step.all.sum(step => Int(@mark(step)))
    :fancy => if @knits_patterns() { 1 } else { 0 }
  }
}

pub fn find(step: Step, mark: Int) -> read Model? {
  claim (result is not none) == (step is :cuff | :leg | :toe and 1 <= mark <= 3)
  claim if result is some(model) { model.step == step and model.mark == mark }

  catalog.first_where(model => model.step == step and model.mark == mark)
}

pub fn Machines.at(self, step: Step) -> read Model? { find(step, @mark(step)) }

pub fn Machines.next_for(self, step: Step) -> read Model? { find(step, @mark(step) + 1) }

pub fn Machines.install(edit self, model: Model) {
  claim every step: Step {
    @mark(step) == if step == model.step { model.mark } else { old @mark(step) }
  }

  @marks[Int(model.step)] = model.mark
}

pub fn Machines.upkeep_per_season(self) -> Int {
  Step.all.sum(step => @at(step)?.upkeep_per_season else 0)
}

// Only the last leg frame can follow a pattern. Until then, a fancy leg is knitted by hand.
pub fn Machines.knits_patterns(self) -> Bool { @mark(:leg) == 3 }

pub fn Machines.can_do(self, step: Step, design: Design) -> Bool {
  claim if step == :heel or design.is_hand_knitted { not result }

  if design.is_hand_knitted { return false }
  is_fancy_leg = step == :leg and design.style == :fancy
  is_made_for(step) and @mark(step) > 0 and (@knits_patterns() or not is_fancy_leg)
}

test "each step that has machines has three, and each is faster than the last" {
  for step in Step.all {
    var machines = Machines(), speeds = List<Int>()
    loop {
      next = copy (machines.next_for(step) else break)
      speeds.push(next.stitches_per_tick())
      machines.install(next)
    }

    expect speeds.size == (if is_made_for(step) { 3 } else { 0 })
    expect every at in 1..speeds.size { speeds[at - 1] < speeds[at] }
  }
}
