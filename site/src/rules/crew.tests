import ./names { agnes, betty, hannah, jonas, martha, nan, polly, tom }

fn names(knitters: [Knitter]) -> List<Text> { knitters.map(knitter => knitter.person.name()) }

fn percents(knitter: Knitter) -> List<Int> { knitter.skills.map(skill => skill.percent()) }

fn begin_year(edit crew: Crew, year: Int, edit news: List<News>) {
  for chair in chairs {
    crew.retire_if_due(chair, calendar.start_of(year), edit news)
  }
}

expect names(Crew().who_knows(:heel)) == ["Martha", "Agnes", "Hannah"]

test "nobody is posted to a step that they don't know" {
  var crew = Crew()
  crew.post(jonas, :heel)
  expect crew.knitters[jonas].duty == :free
  crew.post(jonas, :leg)
  expect Step.all.filter(step => crew.knitters[jonas].takes_on(step)) == [:leg]
}

test "a season fades only the skills that weren't practiced" {
  var crew = Crew(), news = List<News>()
  crew.practice(martha, :heel, 150)
  crew.pass_season(200, edit news)
  expect percents(crew.knitters[martha]) == [58, 63, 86, 58, 68]
}

test "someone who forgets the step that they're posted to is set free" {
  var crew = Crew(), news = List<News>()
  crew.post(jonas, :cuff)
  for season in 2..=24 { crew.pass_season(season * 100, edit news) }
  expect crew.knitters[jonas].duty == :free
  expect news.has(:forgot(crew.knitters[jonas].person, :cuff))
}

test "an heir begins at what their parent knew, but for the heel" {
  var crew = Crew(), news = List<News>()
  begin_year(edit crew, 1886, edit news)
  begin_year(edit crew, 1893, edit news)
  expect names(crew.knitters[..2]) == ["Edith", "Walter"]
  expect percents(crew.knitters[martha]) == [30, 30, 0, 30, 30]
  expect percents(crew.knitters[jonas]) == [30, 30, 0, 30, 0]
}

// Martha's skills begin at 60, 65, 85, 60 and 70, and Nan's at 55, 75, 0, 65 and 60. Nobody is
// better at the foot than Nan.
test "once every foot has faded, an heir gets the best that's left, even if it's their parent's" {
  var crew = Crew(), news = List<News>()
  for season in 2..=26 { crew.pass_season(season * 100, edit news) }
  begin_year(edit crew, 1884, edit news)
  expect percents(crew.knitters[nan]) == [5, 25, 0, 15, 10]
  begin_year(edit crew, 1886, edit news)
  expect percents(crew.knitters[martha]) == [10, 15, 0, 15, 20]
}

test "with no apprentices, the heel leaves with Hannah in 1896" {
  var crew = Crew(), news = List<News>()
  for year in 1881..1896 { begin_year(edit crew, year, edit news) }
  expect names(crew.who_knows(:heel)) == ["Hannah"]
  begin_year(edit crew, 1896, edit news)
  expect not crew.knows(:heel)
}

fn teacher_of(crew: Crew, pupil: Chair) -> Chair? { crew.knitters[pupil].lesson()?.teacher }

fn give_lessons(edit crew: Crew, pupil: Chair, ticks: Int) {
  var news = List<News>()
  for now in 0..ticks { crew.give_lesson(pupil, now, edit news) }
}

test "apprentices get the best teacher who has none, until the teachers run out" {
  var crew = Crew()
  for pupil in [jonas, betty, tom] { crew.apprentice(pupil, :heel) }
  expect [jonas, betty, tom].filter_map(pupil => teacher_of(crew, pupil)) == [martha, agnes, hannah]
  expect crew.apprentice(polly, :heel) fails Obstacle.teachers_are_busy
  expect crew.apprentice(martha, :heel) fails Obstacle.already_knows
}

test "an apprentice doesn't teach, and a teacher isn't apprenticed" {
  var crew = Crew()
  crew.apprentice(betty, :heel)
  crew.apprentice(jonas, :toe)
  expect teacher_of(crew, jonas) == nan
  expect crew.apprentice(nan, :heel) fails Obstacle.is_teaching
  crew.apprentice(tom, :toe)
  crew.apprentice(polly, :toe)
  expect teacher_of(crew, polly) == hannah
}

test "the heel takes two years to learn, at half of the teacher's speed" {
  var crew = Crew()
  crew.apprentice(polly, :heel)
  give_lessons(edit crew, polly, 799)
  expect crew.stitches_per_tick(martha, :heel) == 67
  expect not crew.knitters[polly].knows(:heel) and not crew.knitters[polly].takes_on(:cuff)
  give_lessons(edit crew, polly, 1)
  expect crew.knitters[polly].skill(:heel).percent() == 30 and crew.knitters[polly].duty == :free
  expect crew.stitches_per_tick(martha, :heel) == 135
}

test "an apprentice who's called away keeps their lessons" {
  var crew = Crew()
  crew.apprentice(polly, :heel)
  give_lessons(edit crew, polly, 500)
  crew.set_free(polly)
  give_lessons(edit crew, polly, 500)
  expect not crew.knitters[polly].knows(:heel)
  crew.apprentice(polly, :heel)
  give_lessons(edit crew, polly, 300)
  expect crew.knitters[polly].knows(:heel)
}

test "when a teacher retires another takes over, until there are none" {
  var crew = Crew(), news = List<News>()
  crew.apprentice(polly, :heel)
  begin_year(edit crew, 1886, edit news)
  expect teacher_of(crew, polly) == agnes
  begin_year(edit crew, 1891, edit news)
  begin_year(edit crew, 1896, edit news)
  expect news.last() == News.lost_teacher(crew.knitters[polly].person, :heel)
  expect crew.knitters[polly].duty == :free
  expect crew.apprentice(polly, :heel) fails Obstacle.nobody_knows
}

test "teaching a step keeps it from fading" {
  var crew = Crew(), news = List<News>()
  crew.apprentice(polly, :heel)
  give_lessons(edit crew, polly, 400)
  crew.pass_season(400, edit news)
  expect [martha, agnes].map(chair => crew.knitters[chair].skill(:heel).percent()) == [85, 63]
}
