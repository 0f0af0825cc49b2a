// A knitter's skill at one step. Pressing it posts them there, apprentices them, or frees them
// again.
import icons { Icon }
import widgets/toasts

import ../game
import ../rules/calendar
import ../rules/crew { Obstacle }
import ../rules/floor { Chair }
import ../rules/knitter { Knitter, seasons_to_learn }
import ../rules/sock { Step }
import ../words

pub view SkillButton(chair: Chair, step: Step) {
  live knitter = game.shop.crew.knitters[chair]
  live name = @knitter.person.name()
  live is_known = @knitter.knows(step)
  live is_fading = @knitter.skill(step).is_fading(game.shop.now)
  live is_assigned = @knitter.assigned_step() == step
  live is_lost = not game.shop.crew.knows(step)
  live has_begun = @is_known or @is_assigned or @knitter.skill(step).lesson_ticks > 0
  live percent = if @is_known {
    @knitter.skill(step).percent()
  } else {
    percent_learned(@knitter, step)
  }

  fn press() {
    if @is_assigned { return game.set_free(chair) }
    game.assign(chair, step) catch obstacle {
      toasts.show(excuse(obstacle, @name, step), kind: :warning)
    }
  }

  <button
    class="plain skill {step.name}"
    class.unknown={not @is_known}
    class.fading={@is_fading}
    class.lost={@is_lost}
    aria-label="{if @is_known { "Post" } else { "Apprentice" }} {@name} to {step.plural}"
    aria-pressed={@is_assigned}
    data-tip={tip(@knitter, step, @is_fading, @is_lost)}
    disabled={game.outcome is not none}
    on.click={press()}
  >
    <span class="level" style.width="{@percent}%"></span>
    <span class="step">{step.title}</span>
    if @is_assigned {
      <Icon name={if @is_known { icons.pin } else { icons.graduation_cap }}/>
    }
    <span class="figure">
      if @is_known {
        if @is_fading { <span class="falling">"↓"</span> }
        "{@percent}"
      } else if @is_lost {
        "lost"
      } else if @has_begun {
        "{@percent}%"
        <span class="roomy">" learned"</span>
      } else {
        "learn"
      }
    </span>
  </button>
}

fn percent_learned(knitter: Knitter, step: Step) -> Int {
  100 * knitter.skill(step).lesson_ticks / (seasons_to_learn(step) * calendar.ticks_per_season)
}

fn tip(knitter: Knitter, step: Step, is_fading: Bool, is_lost: Bool) -> Text {
  name = knitter.person.name()
  if is_lost { return "Nobody is left who could teach this." }
  if knitter.assigned_step() == step { return "Press again to let {name} take any job." }
  if not knitter.knows(step) {
    return "Learning takes {words.seasons(seasons_to_learn(step))}, and slows the teacher by half."
  }

  fading = if is_fading { ", and fading for lack of use" } else { "" }
  "Skill {knitter.skill(step).percent()} of 100{fading}. Press to keep {name} to {step.plural}."
}

fn excuse(obstacle: Obstacle, name: Str, step: Step) -> Text {
  match obstacle {
    :already_knows => "{name} can already {step.verb}."
    :is_teaching => "{name} has an apprentice, and can't be one too."
    :nobody_knows => "Nobody is left who can {step.verb}, so nobody can learn to."
    :teachers_are_busy => "Everyone who can {step.verb} is busy teaching or learning."
  }
}
