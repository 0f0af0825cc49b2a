import ./names { edith, martha, polly }
import ./news { Teaching }
import ./players { Player }

const martha_alderson = Person { chair: martha, generation: 0 }
const edith_alderson = Person { chair: edith, generation: 1 }
const polly_thwaite = Person { chair: polly, generation: 0 }

fn taught(tick: Size, teacher: Person, pupil: Person) -> Entry {
  Entry { tick, news: :learned(Teaching { teacher, pupil, step: :heel }) }
}

test "the heel is traced back through someone who has since forgotten it" {
  spans = heel_spans([
    taught(800, martha_alderson, polly_thwaite),
    Entry { tick: 900, news: :forgot(polly_thwaite, :cuff) },
    Entry { tick: 2400, news: :retired(martha_alderson) },
    taught(3200, polly_thwaite, edith_alderson),
    Entry { tick: 5000, news: :forgot(polly_thwaite, :heel) },
  ])
  expect spans[0] == Span { person: martha_alderson, teacher: none, from: 0, until: 2400 }
  expect spans[3]
    == Span { person: polly_thwaite, teacher: martha_alderson, from: 800, until: 5000 }
  expect longest_line(spans) == [martha_alderson, polly_thwaite, edith_alderson]
}

test "the open spans are just those of the people who know the heel" {
  shop = Player { heel_turners: each(0, 2, 5), best_mark: 1 }.play_until(each(1890, 1910, 1930))
  open = heel_spans(shop.chronicle).filter(span => span.until is none).map(span => span.person)
  expect open.sorted_by(person => person.chair)
    == shop.crew.who_knows(:heel).map(knitter => knitter.person)
}

expect longest_line(heel_spans(Player {}.play_until(1930).chronicle)).is_empty()
