// The rules, for the player.
import widgets/dialog
import widgets/shortcuts

import ../keys
import ../rules/history { first_mill_year }
import ../rules/order_book { pairs_per_batch }
import ../rules/workshop { credit_limit, wool_per_pair }
import ../words { pounds }

pub view Help(on.close) {
  <dialog.Dialog class="help light" aria-labelledby="help-title" on.close={on.close()}>
    <h2 id="help-title" tabindex="-1" autofocus>"How to play"</h2>
    <div class="topics">
      <Topic title="Socks">
        "Every sock goes cuff, leg, heel, foot, toe, and only two that match sell as a pair. "
        "A free knitter takes the longest waiting job that they know, so socks heap up at whichever "
        "step is slowest."
      </Topic>
      <Topic title="Skills">
        "Practice makes a knitter quicker. A skill that's unused for half a year begins to fade, and "
        "at 0 it's forgotten. Press a skill to keep someone to that step, and press it again to free them."
      </Topic>
      <Topic title="Apprentices">
        "Press a step that someone doesn't know, and the best person who's free to teach it will, "
        "while knitting at half speed. The heel takes two years. Once nobody knows a step, it's lost for good."
      </Topic>
      <Topic title="Generations">
        "When a knitter retires, their child takes the chair. The child has their parent's skill at "
        "the cuff, leg and toe, and the workshop's best at the foot, but no more than 30, and never the heel."
      </Topic>
      <Topic title="Machines">
        "There are machines for cuffs, legs and toes, with faster ones in 1896 and 1912. The neighbors "
        "copy each one that you buy, which lowers prices. Only the last frame can knit a fancy leg."
      </Topic>
      <Topic title="Money">
        "Wool is {pounds(wool_per_pair)} a pair, and wages are due each season. Fancy socks usually fetch more, but "
        "their market is soon flooded. The workshop shuts if it owes over {pounds(credit_limit)}, or if the heel or the foot is lost."
      </Topic>
      <Topic title="Orders">
        "A customer's offer stands for a year, and accepting is final. New pairs go to the order that's due "
        "soonest, whatever the mix, but queue behind those under way. Each pair that matches fetches the order's "
        "price, and each that's missing at the end of the due year costs as much."
      </Topic>
      <Topic title="Hand-knitted socks">
        "Some orders will need every step done by hand, so keep the old skills alive. These socks wear a gold bow, "
        "and no machine takes one. Any that still needs a step that nobody knows is unraveled, though its order stays open."
      </Topic>
      <Topic title="The mill">
        "From {first_mill_year}, the mill will knit an order's missing pairs at once, {pairs_per_batch} at a time, unless they're "
        "hand-knitted. You pay half the order's price for each, and earn nothing on them, but escape their forfeit. "
        "The clock stops if an order is still open in its last winter."
      </Topic>
    </div>
    <shortcuts.Sheet commands={keys.commands}/>
    <footer><button class="primary" on.click={on.close()}>"Back to the workshop"</button></footer>
  </dialog.Dialog>
}

view Topic(title: Str, children: view()) {
  <div><h3>{title}</h3><p>children()</p></div>
}
