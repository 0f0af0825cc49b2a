// Who has known the heel, and who taught them, as the chronicle tells it.
import ./floor { chairs }
import ./knitter { Knitter }
import ./news { Entry }
import ./village { Person }

// A stretch of ticks for which someone knew the heel. It has no end if they still do.
pub data Span { person: Person, teacher: Person?, from: Int, until: Int? = none }

pub fn heel_spans(chronicle: [Entry]) -> List<Span> {
  founders = chairs.map(chair => Knitter.founder(chair)).filter(knitter => knitter.knows(:heel))
  var spans = founders.map(founder => Span { person: founder.person, teacher: none, from: 0 })
  for entry in chronicle {
    match entry.news {
      :learned(lesson) if lesson.step == :heel => {
        spans.push(Span { person: lesson.pupil, teacher: lesson.teacher, from: entry.tick })
      }
      :retired(person) | :forgot(person, :heel) => {
        for edit span in spans {
          if span.person == person and span.until is none { span.until = entry.tick }
        }
      }
      else => continue
    }
  }

  spans
}

// The longest chain of teachers and pupils that ends with someone who still knows the heel. It
// begins with a founder, and is empty if the heel is lost.
pub fn longest_line(spans: [Span]) -> List<Person> {
  var longest = List<Person>()
  for at, span in spans {
    if span.until is not none { continue }
    line = line_to(spans[..at + 1])
    if line.size > longest.size { longest = line }
  }

  longest
}

// The chain that ends with the last of these spans. A teacher's span always comes before a pupil's.
fn line_to(spans: [Span]) -> List<Person> {
  var line = List<Person>(), wanted = spans.last()?.person
  for span in reverse spans {
    if span.person != wanted { continue }
    line.push(span.person)
    wanted = span.teacher
  }

  line.reversed()
}
