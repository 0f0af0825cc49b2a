// What a pair of socks fetches. The more there are on the stalls, the less that is.
import ./history { Era }
import ./sock { Style }

// The pairs of ours that are still on the stalls, in hundredths, so that they can dwindle smoothly.
pub data Market { plain_glut: Size = 0, fancy_glut: Size = 0 }

const one_pair = 100

table top_price(style: Style) -> Size {
  :plain => 38
  :fancy => 58
}

// How many pairs on the stalls will halve the price.
table depth(style: Style) -> Size {
  :plain => 80 * one_pair
  :fancy => 20 * one_pair
}

pub fn Market.price(self, style: Style, era: Era, machines: Size) -> Int {
  claim result >= 1

  on_stalls = @supply(style, era, machines)
  max(1, top_price(style) * era.demand(style) * depth(style) / (depth(style) + on_stalls) / 100)
}

// The mills make plain socks, and each machine that the workshop buys is soon copied by its
// neighbors, so both add to what's on the stalls.
fn Market.supply(self, style: Style, era: Era, machines: Size) -> Int {
  copies = 2 * machines * one_pair
  match style {
    :plain => @plain_glut + copies + 9 * era.mills * one_pair
    :fancy => @fancy_glut + copies
  }
}

// It has this many more pairs of one style on the stalls, and as many as before of the other.
pub spec fn Market.has_gained(self, before: Market, style: Style, pairs: Int) -> Bool {
  gains = (@plain_glut - before.plain_glut, @fancy_glut - before.fancy_glut)
  gains == if style == :plain { (pairs * one_pair, 0) } else { (0, pairs * one_pair) }
}

pub fn Market.add_pair(edit self, style: Style) {
  claim @has_gained(old self, style, 1)

  match style {
    :plain => @plain_glut += one_pair
    :fancy => @fancy_glut += one_pair
  }
}

// A quarter of what's on the stalls is bought each season.
pub fn Market.pass_season(edit self) {
  @plain_glut = @plain_glut * 3 / 4
  @fancy_glut = @fancy_glut * 3 / 4
}

pub proof fn flooding_never_raises_a_price(
  quiet: Market,
  flooded: Market,
  style: Style,
  era: Era,
  few_machines: Size,
  more_machines: Size,
) {
  require quiet.plain_glut <= flooded.plain_glut and quiet.fancy_glut <= flooded.fancy_glut
  require few_machines <= more_machines
  claim flooded.price(style, era, more_machines) <= quiet.price(style, era, few_machines)
}

// A price that never moved would never rise, so these two say that it falls.
pub proof fn a_glut_halves_a_price(flooded: Market, style: Style, era: Era) {
  require era.mills == 0
  require flooded.has_gained(Market {}, style, if style == :plain { 80 } else { 20 })
  claim Market {}.price(style, era, 0) == max(1, top_price(style) * era.demand(style) / 100)
  claim flooded.price(style, era, 0) == max(1, top_price(style) * era.demand(style) / 200)
}

pub proof fn a_machine_floods_like_two_pairs(
  quiet: Market,
  flooded: Market,
  style: Style,
  era: Era,
  machines: u8,
) {
  require flooded.has_gained(quiet, style, 2)
  claim quiet.price(style, era, Int(machines) + 1) == flooded.price(style, era, machines)
}

test "twenty fancy pairs halve their own price, and leave the plain price alone" {
  var market = Market {}
  era = history.era_in(1880)
  for _ in 0..20 { market.add_pair(:fancy) }
  expect (market.price(:plain, era, 0), market.price(:fancy, era, 0)) == (38, 29)
  market.pass_season()
  expect market.price(:fancy, era, 0) == 33
}

test "machines lower the plain price, whether they're ours or the mills'" {
  market = Market {}
  expect market.price(:plain, history.era_in(1880), 3) == 35
  expect market.price(:plain, history.era_in(1907), 0) == 26
  expect market.price(:plain, history.era_in(1907), 6) == 23
}
