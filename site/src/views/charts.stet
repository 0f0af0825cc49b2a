// The charts of the yearly accounts. They share one frame, which spans the whole game.
import ../rules/books { Account }
import ../rules/calendar { first_year, last_year }
import ../rules/sock { Step }
import ../words { pounds }

const left = 56
const year_width = 6
const right = left + (last_year - first_year) * year_width
const top = 10
const height = 150

fn x_of(year: Int) -> Int { left + (year - first_year) * year_width }

// The range of a chart's upright axis.
data Scale { low: Int, high: Int }

// Round numbers that take in zero and all of the values.
fn Scale.around(values: [Int], unit: Int) -> Scale {
  low = min(0, values.min() else 0).floor_div(unit) * unit
  high = max(1, values.max() else 1).ceil_div(unit) * unit
  Scale { low, high }
}

fn Scale.y_of(self, value: Int) -> Int { top + height * (@high - value) / (@high - @low) }

expect Scale.around([], 20) == Scale { low: 0, high: 20 }
expect Scale.around([-40, 1001], 500) == Scale { low: -500, high: 1500 }

view Frame(label: Str, scale: Scale, is_money: Bool, children: view()) {
  <svg viewBox="0 0 376 182" role="img" aria-label={label}>
    for value in [0, scale.high / 2, scale.high] {
      <path class="rule" d="M{left} {scale.y_of(value)}H{right}"/>
      <text class="value" x={left - 6} y={scale.y_of(value) + 4}>
        if is_money { {pounds(value)} } else { "{value}%" }
      </text>
    }
    for year in first_year..=last_year by 10 {
      <text class="year" x={x_of(year)} y={top + height + 17}>"{year}"</text>
    }
    children()
  </svg>
}

// The heel is at the bottom of each bar, where its growth is easiest to follow.
const stacking_order: [Step; 5] = [:heel, :foot, :toe, :leg, :cuff]

pub view HandworkChart(accounts: List<Account>) {
  <Frame
    label="Each step's share of the handwork, by year"
    scale={Scale { low: 0, high: 100 }}
    is_money={false}
  >
    for account in accounts key account.year {
      for at, step in stacking_order key step {
        base = stacked_height(account, stacking_order[..at])
        tip = stacked_height(account, stacking_order[..at + 1])
        <rect
          class="share {step.name}"
          x={x_of(account.year)}
          y={top + height - tip}
          width={year_width}
          height={tip - base}
        />
      }
    }
  </Frame>
  <ul class="legend">
    for step in stacking_order { <li class={step.name}>{step.title}</li> }
  </ul>
}

fn stacked_height(account: Account, steps: [Step]) -> Int {
  height * steps.sum(step => account.hand_ticks[Int(step)]) / max(1, account.hand_ticks.sum())
}

pub view PriceChart(accounts: List<Account>) {
  live plain = accounts.map(account => account.plain_price)
  live fancy = accounts.map(account => account.fancy_price)
  live scale = Scale.around(@plain + @fancy + [60], 20)

  <Frame label="The prices of a pair at each year's end" scale={@scale} is_money={true}>
    <polyline class="line plain-socks" points={points(first_year + 1, @plain, @scale)}/>
    <polyline class="line fancy-socks" points={points(first_year + 1, @fancy, @scale)}/>
  </Frame>
  <ul class="legend">
    <li class="plain-socks">"Plain"</li>
    <li class="fancy-socks">"Fancy"</li>
  </ul>
}

pub view PurseChart(accounts: List<Account>) {
  live purses = books.purses(accounts)
  live scale = Scale.around(@purses, 500)

  <Frame label="The purse after each year in the ledger" scale={@scale} is_money={true}>
    <polyline class="line purse" points={points(first_year, @purses, @scale)}/>
  </Frame>
}

// The first point is given twice, so that a line of one value still shows as a dot.
fn points(from_year: Int, values: [Int], scale: Scale) -> Text {
  all = List.filled_by(values.size, at => "{x_of(from_year + at)},{scale.y_of(values[at])}")
  (all[..min(1, all.size)].list() + all).join(" ")
}
