// What goes on beyond the village. It's the same in every game.
import ./sock { Style }

pub data Era {
  from: Int,
  headline: Text,
  // How many mills there are in the valley.
  mills: Int where 0 <= it <= 6,
  // What buyers will pay, as a percentage of the usual.
  plain_demand: Size = 100,
  fancy_demand: Size = 100,
}

pub const eras: List<Era> = [
  Era { from: 1880, headline: "The carrier takes every pair to market.", mills: 0 },
  Era { from: 1887, headline: "A hosiery mill opens down the valley.", mills: 1 },
  Era {
    from: 1894,
    headline: "Cyclists want patterned socks, and a second mill opens.",
    mills: 2,
    fancy_demand: 120,
  },
  Era { from: 1900, headline: "The cycling craze is over. A third mill opens.", mills: 3 },
  Era { from: 1907, headline: "The railway brings a fourth mill.", mills: 4 },
  Era {
    from: 1914,
    headline: "War. The army will buy every plain sock, and nobody wants fancy ones.",
    mills: 4,
    plain_demand: 170,
    fancy_demand: 55,
  },
  Era { from: 1919, headline: "Peace, and a fifth mill, built on army money.", mills: 5 },
  Era {
    from: 1922,
    headline: "The Prince of Wales is seen in Fair Isle, and everyone wants it hand-knitted.",
    mills: 5,
    fancy_demand: 160,
  },
  Era {
    from: 1927,
    headline: "A sixth mill opens, and plain socks are sold by the barrow.",
    mills: 6,
    plain_demand: 85,
    fancy_demand: 140,
  },
]

pub const first_mill_year = eras.first_where(era => era.mills > 0)?.from else panic("no mill opens")

pub fn era_in(year: Int) -> read Era { eras.last_where(era => era.from <= year) else eras[0] }

// What one knitter is paid for a season.
pub table wage_in(year: Int) -> Int {
  ..1900     => 12
  1900..1919 => 13
  else       => 15
}

pub fn Era.demand(self, style: Style) -> Size {
  match style {
    :plain => @plain_demand
    :fancy => @fancy_demand
  }
}

expect [1913, 1914, 1918, 1919].map(year => era_in(year).demand(:plain)) == [100, 170, 170, 100]
