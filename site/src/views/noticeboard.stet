// The strip above the workshop: advice on one side, and news on the other.
import icons { Icon }

import ../game
import ../rules/calendar
import ../rules/workshop { Outcome }
import ../telling
import ./ending { Ending }

pub view Noticeboard() {
  live counsel = telling.counsel(game.advice, game.shop)
  live era = game.shop.era()

  // People forget things so often that it would crowd out the other news.
  live latest = game.shop.chronicle.last_where(entry => entry.news is not :new_era | :forgot(_, _))

  <div class="noticeboard">
    <div
      id="advice"
      role="status"
      class.trouble={game.advice.is_trouble()}
      class.several={not game.other_troubles.is_empty()}
    >
      <Icon name={if game.advice.is_trouble() { icons.triangle_alert } else { icons.lightbulb }}/>
      <p>
        <b>{@counsel.0}</b>
        <span>{@counsel.1}</span>
        for i, trouble in game.other_troubles key i {
          <b>{telling.in_brief(trouble, game.shop)}</b>
        }
      </p>
    </div>
    if game.outcome is some(outcome) { <EndingButton outcome={outcome}/> }
    <ul id="news" aria-label="News">
      <li key={@era.from}><b>"{@era.from}"</b>" "<span>{@era.headline}</span></li>
      if @latest is some(entry) {
        <li key={entry.tick}>
          <b>"{calendar.year_at(entry.tick)}"</b>
          " "
          <span>{telling.report(entry, game.shop.order_book)}</span>
        </li>
      }
    </ul>
  </div>
}

// The ending opens by itself when this appears, and the button brings it back.
view EndingButton(outcome: Outcome) {
  var is_open = true

  <button class="reopen" on.click={@is_open = true}>"How it ended"</button>
  if @is_open { <Ending outcome={outcome} on.close={@is_open = false}/> }
}
