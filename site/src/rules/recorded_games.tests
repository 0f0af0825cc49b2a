// Whole games, with orders and without, compared season by season with records of earlier versions.
import codec
import sha256 { Sha256 }

import ./players { Player, eager }
import ./workshop { Workshop }

fn socks_skills_and_purse(shop: Workshop) -> Text {
  var words = "{shop.now} {shop.books.purse} {shop.floor.socks_unraveled}"
  for sock in shop.floor.waiting + shop.floor.in_hand.values() + shop.floor.odd_socks {
    words.add(" {sock.id} {sock.design.style.name} {sock.design.yarn.name}")
    words.add(" {sock.step.name} {sock.stitches} {sock.ready_since}")
  }

  for knitter in shop.crew.knitters {
    for skill in knitter.skills { words.add(" {skill.level}") }
  }

  words
}

// A game's last year and purse, and a digest of each of its seasons.
fn fingerprint(player: Player) -> Text {
  var shop = Workshop(), seasons = Sha256()
  while shop.outcome() is none {
    player.play_season(edit shop)
    seasons.add(socks_skills_and_purse(shop))
  }

  "{shop.year()} {shop.books.purse} {codec.hex(seasons.digest()[..6])}"
}

// These were recorded from the game as it was before orders.
test "a player who accepts nothing has the same socks, skills and purse as before" {
  players = [
    Player {},
    Player { heel_turners: 2, mix: 2 },
    Player { heel_turners: 5, best_mark: 2, mix: 0 },
    Player { heel_turners: 6, best_mark: 3, mix: 2 },
  ]
  expect players.map(fingerprint) == [
    "1896 834 5023f5891539",
    "1930 1331 3489872640e5",
    "1930 5067 ce2004255e2f",
    "1930 7714 5f3d7e0f015d",
  ]
}

// These were recorded from the game as it was before pairs could be sent to the mill.
test "a player who sends nothing to the mill has the same socks, skills and purse as before" {
  players = [
    Player { accepts: [:vicar, :school, :cyclists] },
    Player { ..eager, heel_turners: 2, mix: 2, best_mark: 0 },
    Player { ..eager, best_mark: 1 },
    eager,
  ]
  expect players.map(fingerprint) == [
    "1896 1214 afb275cca4ff",
    "1902 -522 32b4bee3b003",
    "1930 8582 57ba5517c6c6",
    "1930 23229 21a043e5f61f",
  ]
}
