// A sock, and the five steps that it goes through from cuff to toe.
import json { Json }

// A middling knitter makes 100 stitches in a tick.
pub table Step | title: Str | plural: Str | verb: Str     | plain_stitches: Int | fancy_stitches: Int {
  cuff         | "Cuff"     | "cuffs"     | "rib a cuff"  | 2200                | 2200
  leg          | "Leg"      | "legs"      | "knit a leg"  | 4000                | 8000
  heel         | "Heel"     | "heels"     | "turn a heel" | 3000                | 3600
  foot         | "Foot"     | "feet"      | "knit a foot" | 1000                | 1000
  toe          | "Toe"      | "toes"      | "seam a toe"  | 1800                | 1800
}

pub type Style = plain | fancy
pub type Yarn = madder | indigo | mustard | moss | heather

fn Step.stitches(self, style: Style) -> Int {
  match style {
    :plain => @plain_stitches
    :fancy => @fancy_stitches
  }
}

// Two socks match if they have the same design.
pub data Design { style: Style, yarn: Yarn, is_hand_knitted: Bool = false }

pub type Sock {
  pub readonly id: Int,
  pub readonly design: Design,
  // The step that it's waiting for or in the middle of, and how much of that step is done.
  pub readonly step: Step = :cuff,
  pub readonly stitches: Int = 0,
  // The tick at which it became ready for that step.
  pub readonly ready_since: Int,
}
  claim 0 <= @stitches <= @step.stitches(@design.style)
  // No sock skips a step or goes back to an earlier one.
  claim every method { 0 <= Int(@step) - Int(old @step) <= 1 }
  // It keeps its turn in the queue until its step ends.
  claim every method {
    if @step == old @step { @ready_since == old @ready_since }
  }

// The order of the steps, written out apart from the table.
claim Step.all == [:cuff, :leg, :heel, :foot, :toe]

// A sock on which nothing has been knitted, and which joins the queue now.
pub spec fn Sock.is_just_begun(self, now: Int) -> Bool {
  @step == :cuff and @stitches == 0 and @ready_since == now
}

// It's the same sock, and has either stayed at its step, with its stitches and its turn, or joined
// the queue for the very next one.
pub spec fn Sock.follows(self, before: Sock, now: Int) -> Bool {
  is_same_sock = @id == before.id and @design == before.design
  if @step == before.step {
    is_same_sock and @stitches >= before.stitches and @ready_since == before.ready_since
  } else {
    is_same_sock and Int(@step) == Int(before.step) + 1 and @stitches == 0 and @ready_since == now
  }
}

pub Sock is Json

pub fn Sock.new(id: Int, design: Design, now: Int) -> Sock {
  claim result.is_just_begun(now) and result.id == id and result.design == design

  Sock { id, design, ready_since: now }
}

pub fn Sock.stitches_needed(self) -> Int { @step.stitches(@design.style) }

pub fn Sock.is_finished(self) -> Bool { @step == :toe and @stitches == @stitches_needed() }

// Stitches that are left over at the end of a step don't count toward the next.
pub fn Sock.knit(edit self, stitches: Size, now: Int) {
  spec completes_step = old @stitches + stitches >= old @stitches_needed()
  claim @follows(old self, now)
  claim (@step != old @step) == (completes_step and old @step != :toe)
  claim @is_finished() == (completes_step and old @step == :toe)
  claim if not completes_step { @stitches == old @stitches + stitches }

  @stitches = min(@stitches + stitches, @stitches_needed())
  if @stitches < @stitches_needed() { return }
  next = Step.all.get(Int(@step) + 1) else return
  @step = next
  @stitches = 0
  @ready_since = now
}
