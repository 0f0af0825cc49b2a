// What the workshop has written down, below the room itself.
import ../game
import ../rules/calendar
import ../rules/lineage
import ./lineage_chart { LineageChart }

pub view Records() {
  live spans = lineage.heel_spans(game.shop.chronicle)

  // The charts need redrawing only once a season.
  live now = game.shop.now - game.shop.now % calendar.ticks_per_season

  <section class="records" aria-label="Records">
    <figure>
      <figcaption>
        <h2>"The line of the heel"</h2>
        "Red marks who knows it, and each curve is an apprenticeship. Dots show how long they'll stay."
      </figcaption>
      <LineageChart spans={@spans} now={@now}/>
    </figure>
  </section>
}
