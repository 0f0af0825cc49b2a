// How good one knitter is at one step. It grows with practice, and fades without it.
import ./calendar { ticks_per_season, ticks_per_year }

// A level is in hundredths of a percent, so that a single tick of practice counts for something.
pub const mastery = 10_000
pub const beginner = 3_000
pub const fade_per_season = 200
pub const ticks_before_fading = 2 * ticks_per_season

pub type Level = Int where 0 <= it <= mastery

pub data Skill { level: Level = 0, last_used: Int = 0, lesson_ticks: Size = 0 }

pub fn Skill.is_known(self) -> Bool { @level > 0 }

pub fn Skill.percent(self) -> Int { Int(@level).ceil_div(100) }

// The rule of fading, written apart from the code: a skill that has gone unused for half a year
// loses two points at a season's end, and any other is left alone.
pub spec fn Skill.after_season(self, now: Int) -> Skill {
  is_unused = 2 * (now - @last_used) >= ticks_per_year
  if is_unused { Skill { ..self, level: max(0, @level - 2 * mastery / 100) } } else { self }
}

pub spec fn Skill.used_at(self, now: Int) -> Skill { Skill { ..self, last_used: now } }

pub spec fn Skill.is_practiced(self, before: Skill, now: Int) -> Bool {
  (@level > before.level or @level == mastery)
    and self == Skill { ..before, level: @level, last_used: now }
}

pub fn Skill.is_fading(self, now: Int) -> Bool {
  claim result == (@after_season(now).level < @level)

  @is_known() and now - @last_used >= ticks_before_fading
}

// A master is three times as quick as someone who has nearly forgotten how.
pub fn Skill.stitches_per_tick(self) -> Size { 50 + @level / 100 }

// One tick of practice. It helps a beginner most, and can't teach a step from nothing.
pub fn Skill.practice(edit self, now: Int) {
  claim if old @level > 0 { @is_practiced(old self, now) } else { self == old self }
  claim not @is_fading(now)

  if not @is_known() { return }
  @level += (mastery - @level).ceil_div(1400)
  @last_used = now
}

pub fn Skill.pass_season(edit self, now: Int) {
  claim self == (old self).after_season(now)

  if @is_fading(now) { @level = max(0, @level - fade_per_season) }
}

// One tick of an apprenticeship that takes `ticks_needed` in all.
pub fn Skill.study(edit self, ticks_needed: Int, now: Int) {
  @lesson_ticks += 1
  if @lesson_ticks >= ticks_needed { self = Skill { level: beginner, last_used: now } }
}

pub proof fn more_skill_is_never_slower(less: Skill, more: Skill) {
  claim if less.level <= more.level { less.stitches_per_tick() <= more.stitches_per_tick() }
}

test "four years at one step make a beginner half as quick again" {
  var skill = Skill { level: beginner }
  expect skill.stitches_per_tick() == 80
  for now in 0..1600 { skill.practice(now) }
  expect 120 <= skill.stitches_per_tick() <= 135
}

test "a beginner who never uses a skill has lost it after four years" {
  var skill = Skill { level: beginner }
  for season in 1..=15 { skill.pass_season(season * ticks_per_season) }
  expect skill.percent() == 2
  skill.pass_season(16 * ticks_per_season)
  expect not skill.is_known()
}
