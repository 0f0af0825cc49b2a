// This year's offer and the open orders, which stay in sight along the foot of the window.
import ../game
import ../presses
import ../rules/customers { Customer }
import ../rules/jobs
import ../rules/order_book { Order }
import ../rules/sock { Step }
import ../telling
import ../words { pounds }
import ./sock_picture { StillSock }

pub view OrderBoard() {
  live open_orders = game.shop.order_book.orders.filter(order => order.is_open())

  if game.offer is none and @open_orders.is_empty() { return }
  <section id="orders" aria-label="Orders" tabindex="-1">
    if game.offer is some(customer) { <Offer customer={customer}/> }
    for order in @open_orders { <OpenOrder order={order}/> }
  </section>
}

view Offer(customer: Customer) {
  live refusal = game.shop.refusal(customer)
  live last_year = game.shop.books.past.last()?.pairs() else 0
  live under_way = (game.shop.floor.unfinished_count() + game.shop.floor.odd_socks.size) / 2
  live matching = game.shop.floor.count_of(customer.design()) / 2

  <div id="offer">
    <Sample customer={customer}/>
    <div class="terms">
      <h2>"{customer.title}: {telling.goods(customer)} at {pounds(customer.price)} each"</h2>
      <p>
        "Due by the end of {customer.due}. Each missing pair forfeits {pounds(customer.price)}, "
        "up to {pounds(customer.pairs * customer.price)}."
      </p>
      <p class="output">
        "You made {@last_year.with_noun("pair", "pairs")} last year. "
        "{@under_way} are under way or on the line, with {@matching} of this kind."
      </p>
    </div>
    <div class="answer">
      <p id="offer-note" class.snag={@refusal is not none}>
        if @refusal is some(reason) {
          {telling.excuse(reason, customer)}
        } else {
          "On offer until the end of {customer.offered}. Accepting is final."
        }
      </p>
      <button
        class="primary"
        aria-describedby="offer-note"
        disabled={@refusal is not none}
        on.click={game.accept(customer, presses.finish(event))}
      >
        "Accept"
      </button>
    </div>
  </div>
}

view OpenOrder(order: Order) {
  live customer = order.customer
  live missing = jobs.missing_steps(game.shop.crew, game.shop.machines, @customer.design())

  <div class="order">
    <Sample customer={@customer}/>
    <div>
      <p><b>{@customer.title}</b>": {telling.goods(@customer)} at {pounds(@customer.price)}"</p>
      <p>
        "{order.received()} of {@customer.pairs} delivered"
        if order.from_mill > 0 { ", {order.from_mill} by the mill" }
        " · Due end of {@customer.due} · "
        if game.outcome is none { "Forfeit {pounds(order.forfeit())}" } else { "No forfeit" }
      </p>
      if game.outcome is none and not @missing.is_empty() {
        <p class="snag">"No more can be begun. {telling.lack_of(@missing, @customer)}"</p>
      }
      if game.shop.order_due_this_winter() == order {
        <p class="snag">
          "Due this winter, with {order.missing().with_noun("pair", "pairs")} missing."
        </p>
      }
      <MillButton order={order}/>
    </div>
  </div>
}

// It's at the left, since an offer takes a filled order's place, and one press too many mustn't
// land on Accept.
view MillButton(order: Order) {
  live refusal = game.shop.mill_refusal(order.customer)
  live note_id: HtmlName = "mill-note-{order.customer.name}"

  <div class="to-mill">
    <button
      class="small spend"
      aria-describedby={@note_id}
      disabled={@refusal is not none}
      on.click={game.send_to_mill(order.customer)}
    >
      "Send {order.batch().with_noun("pair", "pairs")} to the mill for {pounds(order.batch_cost())}"
    </button>
    <span id={@note_id}>
      if @refusal is some(reason) { {telling.mill_excuse(reason)} }
    </span>
  </div>
}

view Sample(customer: Customer) {
  <svg viewBox="-4 -5 38 51" aria-hidden="true">
    <StillSock design={customer.design()} steps_done={Step.all.size}/>
  </svg>
}
