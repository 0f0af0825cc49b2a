// What the workshop has written down, below the room itself.
import widgets/tabs

import ../game
import ../rules/books { Account }
import ../rules/calendar
import ../rules/lineage
import ../rules/news { Entry }
import ../rules/order_book { OrderBook }
import ../telling
import ./charts { HandworkChart, PriceChart, PurseChart }
import ./ledger { Ledger }
import ./lineage_chart { LineageChart }

table Record | title: Str {
  charts     | "Charts"
  ledger     | "Ledger"
  chronicle  | "Chronicle"
}

pub view Records() {
  var shown = Record.charts

  <section class="records" aria-label="Records">
    <tabs.Tabs
      id="records"
      aria-label="Records"
      items={Record.all}
      selected={@shown}
      on.select={@shown = value}
    >
      view label(record) { {record.title} }
    </tabs.Tabs>
    <tabs.Panel id="records">
      match @shown {
        :charts => <Charts/>
        :ledger => <Ledger accounts={game.shop.ledger()} part_year={game.shop.part_year()}/>
        :chronicle => <Chronicle entries={game.shop.chronicle} book={game.shop.order_book}/>
      }
    </tabs.Panel>
  </section>
}

view Chronicle(entries: List<Entry>, book: OrderBook) {
  if entries.is_empty() {
    <p class="empty">"Nothing has happened yet that's worth writing down."</p>
  }
  <ol class="chronicle">
    for at, entry in reverse entries key at {
      <li class.minor={entry.news is :forgot(_, _)}>
        <b>"{calendar.year_at(entry.tick)}"</b>" "<span>{telling.report(entry, book)}</span>
      </li>
    }
  </ol>
}

view Charts() {
  live accounts = game.shop.books.past
  live spans = lineage.heel_spans(game.shop.chronicle)

  // The charts need redrawing only once a season.
  live now = game.shop.now - game.shop.now % calendar.ticks_per_season

  <Figure
    title="The line of the heel"
    caption="Red marks who knows it, and each curve is an apprenticeship. Dots show how long they'll stay."
  >
    <LineageChart spans={@spans} now={@now}/>
  </Figure>
  <div class="yearly">
    <Figure title="Where the handwork goes" caption={handwork_caption(@accounts)}>
      <HandworkChart accounts={@accounts}/>
    </Figure>
    <Figure title="What a pair fetches" caption="Machines and a glut of sales both push it down.">
      <PriceChart accounts={@accounts}/>
    </Figure>
    <Figure title="The purse" caption="After wool, wages, machines, the mill and forfeits.">
      <PurseChart accounts={game.shop.ledger()}/>
    </Figure>
  </div>
}

fn handwork_caption(accounts: [Account]) -> Text {
  latest = accounts.last() else return "These three charts fill in as each year ends."
  "Heels took {latest.hand_share(:heel)}% of the knitters' work in {latest.year}."
}

view Figure(title: Str, caption: Str, children: view()) {
  <figure>
    <figcaption><h2>{title}</h2><span>{caption}</span></figcaption>
    children()
  </figure>
}
