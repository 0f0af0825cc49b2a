// The workshop's time is a count of ticks since it opened.

pub const first_year = 1880
pub const last_year = 1930
pub const ticks_per_season = 100
pub const ticks_per_year = 4 * ticks_per_season

pub table Season | title: Str {
  spring         | "Spring"
  summer         | "Summer"
  autumn         | "Autumn"
  winter         | "Winter"
}

pub fn year_at(tick: Size) -> Int { first_year + tick / ticks_per_year }

pub fn season_at(tick: Size) -> Season { Season.all[tick / ticks_per_season % 4] }

pub fn start_of(year: Int) -> Int { (year - first_year) * ticks_per_year }

expect (year_at(399), season_at(399)) == (1880, :winter)
expect (year_at(400), season_at(400)) == (1881, :spring)
expect start_of(1882) == 800
