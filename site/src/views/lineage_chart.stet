// Three generations in eight chairs, with the heel passing among them as a red thread.
import ../rules/calendar { first_year, last_year, start_of }
import ../rules/floor { Chair, chairs }
import ../rules/lineage { Span }
import ../rules/village { Generation, Person }

const left = 80
const year_width = 20
const row_height = 30
const letter_width = 7
const generations: [Generation; 3] = [0, 1, 2]

fn x_at(tick: Int) -> Int { left + tick * year_width / calendar.ticks_per_year }

fn y_of(chair: Chair) -> Int { 44 + chair * row_height }

fn leaves_at(person: Person) -> Int { start_of(person.retires_in() else last_year) }

pub view LineageChart(spans: List<Span>, now: Int) {
  <div class="scroller" tabindex="0" role="group" aria-label="The line of the heel">
    <svg class="lineage" viewBox="0 0 1104 268" role="img" aria-label={summary(spans)}>
      for year in first_year..=last_year by 10 {
        <path class="rule" d="M{x_at(start_of(year))} 18V264"/>
        <text class="year" x={x_at(start_of(year))} y="12">"{year}"</text>
      }
      for chair in chairs { <Family chair={chair}/> }
      <path class="today" d="M{x_at(now)} 18V264"/>
      for at, span in spans key at { <Thread span={span} now={now}/> }
      for chair in chairs {
        for generation in generations { <Name person={Person { chair, generation }}/> }
      }
    </svg>
  </div>
}

view Family(chair: Chair) {
  <text class="surname" x={left - 8} y={y_of(chair) - 3}>
    {Person { chair, generation: 0 }.surname()}
  </text>
  for generation in generations {
    person = Person { chair, generation }
    start = x_at(start_of(person.arrives_in()))
    <rect
      class="career generation-{generation}"
      x={start + 1}
      y={y_of(chair) - 19}
      width={x_at(leaves_at(person)) - start - 2}
      height="26"
      rx="5"
    />
  }
}

// A name is on a plate, so that any curve passes behind it.
view Name(person: Person) {
  live start = x_at(start_of(person.arrives_in()))
  live y = y_of(person.chair)

  <g class="named">
    <rect
      class="generation-{person.generation}"
      x={@start + 3}
      y={@y - 19}
      width={14 + letter_width * person.name().size}
      height="16"
      rx="3"
    />
    <text class="name" x={@start + 7} y={@y - 6}>{person.name()}</text>
  </g>
}

// The dotted part is the time that they have left to pass it on.
view Thread(span: Span, now: Int) {
  live y = y_of(span.person.chair)
  live start = x_at(span.from)

  if span.teacher is some(teacher) {
    <path
      class="lesson"
      d="M{@start - 2 * year_width} {y_of(teacher.chair)}c{year_width} 0 {year_width} {@y - y_of(teacher.chair)} {2 * year_width} {@y - y_of(teacher.chair)}"
    />
  }
  if span.until is none {
    <path class="ahead" d="M{x_at(now)} {@y}H{x_at(leaves_at(span.person))}"/>
  }
  <path class="knowing" d="M{@start} {@y}H{x_at(span.until else max(now, span.from))}"/>
}

fn summary(spans: [Span]) -> Text {
  sentences = spans.map(span => {
    name = span.person.name()
    teacher = span.teacher else return "{name} knew the heel from the start."
    "{name} learned it from {teacher.name()} in {calendar.year_at(span.from)}."
  })

  sentences.join(" ")
}
