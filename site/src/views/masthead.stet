// The bar along the top: the date, the purse and the clock's controls.
import icons { Icon }

import ../clock { Pace }
import ../game
import ../presses
import ../rules/calendar
import ../saves
import ../words { pounds }
import ./help { Help }

const ordinals = ["First", "Second", "Third"]

pub view Masthead() {
  live season = calendar.season_at(game.shop.now)
  live year = game.shop.year()
  live purse = game.shop.books.purse
  live profit = game.shop.books.past.last()?.profit()

  <header>
    <div class="bar">
      <h1>"Who Turns the Heel"</h1>
      <dl>
        <div>
          <dt>"{ordinals[game.shop.crew.generation()]} generation"</dt>
          <dd id="date">"{@season.title} {@year}"</dd>
        </div>
        <div>
          <dt>"Purse"</dt>
          <dd id="purse" class.owing={@purse < 0}>{pounds(@purse)}</dd>
        </div>
        <div class="last-year">
          <dt>"Last year's profit"</dt>
          <dd id="profit" class.owing={(@profit else 0) < 0}>{@profit.map(pounds) else "–"}</dd>
        </div>
      </dl>
      <ClockControls/>
      <Extras/>
    </div>
  </header>
}

view ClockControls() {
  <div class="controls">
    <button
      class="primary play"
      disabled={game.outcome is not none}
      on.click={clock.toggle(presses.finish(event))}
    >
      <Icon name={if clock.is_running { icons.pause } else { icons.play }}/>
      if clock.is_running { "Pause" } else { "Play" }
    </button>
    <div class="segmented" role="group" aria-label="Speed">
      for pace in Pace.all {
        <button aria-pressed={clock.pace == pace} on.click={clock.set_pace(pace)}>
          {pace.label}
        </button>
      }
    </div>
  </div>
}

view Extras() {
  var shows_help = false

  fn open_help() {
    clock.pause()
    @shows_help = true
  }

  <div class="extras">
    <button
      class="ghost icon"
      aria-label="How to play"
      data-tip="How to play"
      on.click={open_help()}
    >
      <Icon name={icons.circle_question_mark}/>
    </button>
    <button
      class="ghost icon"
      aria-label="Start again"
      data-tip="Start again"
      on.click={saves.ask_to_start_again()}
    >
      <Icon name={icons.rotate_ccw}/>
    </button>
  </div>
  if @shows_help { <Help on.close={@shows_help = false}/> }
}
