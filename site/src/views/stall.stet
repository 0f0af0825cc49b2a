// The end of the table: odd socks on the line, the pairs just sold, prices, and what to knit next.
import ../game
import ../rules/new_pairs { Mix }
import ../rules/sock { Step, Style }
import ../words { pounds }
import ./sock_picture { StillSock }

const mixes: [Mix; 5] = [0, 1, 2, 3, 4]

table mix_label(mix: Mix) -> Str {
  0    => "None"
  1    => "¼"
  2    => "½"
  3    => "¾"
  else => "All"
}

pub view Stall() {
  <section id="stall" aria-label="Market">
    <header>
      <div>
        <h2>"Market"</h2>
        <p id="pairs-sold">"{game.shop.books.pairs_sold().with_noun("pair", "pairs")} sold"</p>
      </div>
      for style in Style.all {
        <p class="price">
          <b>{pounds(game.shop.price(style))}</b>
          " {style.name} pair"
        </p>
      }
    </header>
    <MixChooser/>
    <svg
      viewBox="0 0 300 136"
      preserveAspectRatio="xMidYMax"
      role="img"
      aria-label="Odd socks on a line, above the last pairs sold"
    >
      <OddSocks/>
      <LatestSales/>
    </svg>
  </section>
}

view MixChooser() {
  <div class="mix">
    if game.shop.can_make_fancy() {
      <span id="mix-label">"Fancy socks"</span>
      <div class="segmented" role="group" aria-labelledby="mix-label">
        for mix in mixes {
          <button
            class="small"
            aria-pressed={game.shop.mix == mix}
            data-tip="A fancy leg takes twice as long, and most frames can't knit one."
            disabled={game.outcome is not none}
            on.click={game.set_mix(mix)}
          >
            {mix_label(mix)}
          </button>
        }
      </div>
    } else {
      <p>"Plain only, since nobody can knit a fancy leg"</p>
    }
  </div>
}

view OddSocks() {
  // Ten fit side by side, and any more have to overlap.
  live spacing = 280 / max(10, game.shop.floor.odd_socks.size)

  <path class="line" d="M-150-2Q150 28 450-2"/>
  if game.shop.floor.odd_socks.is_empty() {
    <text class="note" x="150" y="38">"Odd socks wait here for a match"</text>
  }
  for at, sock in game.shop.floor.odd_socks key sock.id {
    <g class="odd" style.translate="{18 + @spacing * at}px 12px">
      <g class="swinging">
        <StillSock design={sock.design} steps_done={Step.all.size}/>
        <rect class="peg" x="5.5" y="-5" width="3" height="9" rx="1"/>
      </g>
    </g>
  }
}

// Each new pair comes in from the left, and pushes the others along.
view LatestSales() {
  live newest = game.shop.books.pairs_sold()

  for sale in game.shop.latest_sales {
    <g class="sale" style.translate="{14 + 57 * (@newest - sale.number)}px 88px">
      <g class="arriving">
        <StillSock design={sale.design} steps_done={Step.all.size}/>
        <g transform="translate(11 4)">
          <StillSock design={sale.design} steps_done={Step.all.size}/>
        </g>
        <text class="takings" x="13" y="-5">"+{pounds(sale.price)}"</text>
        if sale.customer is not none { <text class="ordered" x="13" y="-17">"order"</text> }
      </g>
    </g>
  }
}
