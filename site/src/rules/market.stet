// What a pair of socks fetches. The more there are on the stalls, the less that is.
import ./history { Era }
import ./sock { Style }

// The pairs of ours that are still on the stalls, in hundredths, so that they can dwindle smoothly.
pub data Market { plain_glut: Size = 0, fancy_glut: Size = 0 }

const one_pair = 100

// A market's depth is how many pairs on the stalls will halve its price.
table Stall | top_price: Int | depth: Int {
  plain     | 38             | 80 * one_pair
  fancy     | 58             | 20 * one_pair
}

// Machines only make plain socks. The mills have them, and each mark that the workshop buys is soon
// copied by its neighbors.
pub fn Market.price(self, style: Style, era: Era, machine_marks: Size) -> Int {
  claim result >= 1

  match style {
    :plain => {
      machine_made = (9 * era.mills + 2 * machine_marks) * one_pair
      price_at(:plain, era.plain_demand, @plain_glut + machine_made)
    }
    :fancy => price_at(:fancy, era.fancy_demand, @fancy_glut)
  }
}

fn price_at(stall: Stall, demand: Size, supply: Int) -> Int {
  require supply >= 0

  max(1, stall.top_price * demand * stall.depth / (stall.depth + supply) / 100)
}

pub fn Market.add_pair(edit self, style: Style) {
  match style {
    :plain => @plain_glut += one_pair
    :fancy => @fancy_glut += one_pair
  }
}

// A quarter of what's on the stalls is bought each season.
pub fn Market.pass_season(edit self) {
  @plain_glut = @plain_glut * 3 / 4
  @fancy_glut = @fancy_glut * 3 / 4
}

pub proof fn flooding_never_raises_a_price(
  quiet: Market,
  flooded: Market,
  style: Style,
  era: Era,
  few_marks: Size,
  more_marks: Size,
) {
  require quiet.plain_glut <= flooded.plain_glut and quiet.fancy_glut <= flooded.fancy_glut
  require few_marks <= more_marks
  claim flooded.price(style, era, more_marks) <= quiet.price(style, era, few_marks)
}

test "twenty fancy pairs halve their own price, and leave the plain price alone" {
  var market = Market {}
  era = history.era_in(1880)
  for _ in 0..20 { market.add_pair(:fancy) }
  expect (market.price(:plain, era, 0), market.price(:fancy, era, 0)) == (38, 29)
  market.pass_season()
  expect market.price(:fancy, era, 0) == 33
}

test "machines lower the plain price, whether they're ours or the mills'" {
  market = Market {}
  expect market.price(:plain, history.era_in(1880), 3) == 35
  expect market.price(:plain, history.era_in(1907), 0) == 26
  expect market.price(:plain, history.era_in(1907), 6) == 23
}
