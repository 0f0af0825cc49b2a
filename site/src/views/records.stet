// What the workshop has written down, below the room itself.
import ../game
import ../rules/books { Account }
import ../rules/calendar
import ../rules/lineage
import ./charts { HandworkChart, PriceChart, PurseChart }
import ./lineage_chart { LineageChart }

pub view Records() {
  live accounts = game.shop.books.past
  live spans = lineage.heel_spans(game.shop.chronicle)

  // The charts need redrawing only once a season.
  live now = game.shop.now - game.shop.now % calendar.ticks_per_season

  <section class="records" aria-label="Records">
    <Figure title="The line of the heel" caption="Red marks who knows it, and each curve is an apprenticeship. Dots show how long they'll stay.">
      <LineageChart spans={@spans} now={@now}/>
    </Figure>
    <div class="yearly">
      <Figure title="Where the handwork goes" caption={handwork_caption(@accounts)}>
        <HandworkChart accounts={@accounts}/>
      </Figure>
      <Figure title="What a pair fetches" caption="Machines and a glut of sales both push it down.">
        <PriceChart accounts={@accounts}/>
      </Figure>
      <Figure title="The purse" caption="After wool, wages and machines.">
        <PurseChart accounts={@accounts}/>
      </Figure>
    </div>
  </section>
}

fn handwork_caption(accounts: [Account]) -> Text {
  latest = accounts.last() else return "These three charts fill in as each year ends."
  "Heels took {latest.hand_share(:heel)}% of the knitters' work in {latest.year}."
}

view Figure(title: Str, caption: Str, children: view()) {
  <figure>
    <figcaption><h2>{title}</h2><span>{caption}</span></figcaption>
    children()
  </figure>
}
