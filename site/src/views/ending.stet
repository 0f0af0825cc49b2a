// The dialog that closes the story.
import widgets/dialog

import ../epilogue
import ../game
import ../rules/lineage
import ../rules/sock { Design, Step, Yarn }
import ../rules/workshop { Outcome }
import ../saves
import ../words { pounds }
import ./lineage_chart { LineageChart }
import ./sock_picture { StillSock }

pub view Ending(outcome: Outcome, on.close) {
  live shop = game.shop

  <dialog.Dialog class="ending light" aria-labelledby="ending-title" on.close={on.close()}>
    <WashingLine steps_done={if outcome is :lost(step) { Int(step) } else { Step.all.size }}/>
    <h2 id="ending-title" tabindex="-1" autofocus>{epilogue.title(outcome, @shop)}</h2>
    <p class="story">{epilogue.story(outcome, @shop)}</p>
    <p class="orders-filled">{epilogue.orders_filled(@shop)}</p>
    <dl>
      <div><dt>"Lasted until"</dt><dd>"{@shop.year()}"</dd></div>
      <div><dt>"Purse"</dt><dd>{pounds(@shop.books.purse)}</dd></div>
      <div><dt>"Pairs sold"</dt><dd>{@shop.books.pairs_sold().with_commas()}</dd></div>
      <div>
        <dt>"Steps known by hand"</dt>
        <dd>"{Step.all.count(step => @shop.crew.knows(step))} of {Step.all.size}"</dd>
      </div>
    </dl>
    <LineageChart spans={lineage.heel_spans(@shop.chronicle)} now={@shop.now}/>
    <footer>
      <button class="ghost" on.click={on.close()}>"Look round"</button>
      for year in saves.recent_fifth_years {
        <button on.click={saves.ask_to_go_back(year)}>"Go back to {year}"</button>
      }
      <button class="primary" on.click={saves.ask_to_start_again()}>"Start again in 1880"</button>
    </footer>
  </dialog.Dialog>
}

// The socks go only as far as the village can still take them.
view WashingLine(steps_done: Int) {
  <svg class="washing" viewBox="0 0 400 54" aria-hidden="true">
    <path d="M0 6H400"/>
    for at in 0..10 {
      design = Design {
        style: if at / 2 % 2 == 0 { :fancy } else { :plain },
        yarn: Yarn.all[at / 2],
      }
      <g transform="translate({14 + 38 * at} 6)">
        <StillSock design={design} steps_done={steps_done}/>
      </g>
    }
  </svg>
}
