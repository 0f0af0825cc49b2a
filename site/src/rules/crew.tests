const martha: Chair = 0
const jonas: Chair = 1

fn names(knitters: [Knitter]) -> List<Text> { knitters.map(knitter => knitter.person.name()) }

fn percents(knitter: Knitter) -> List<Int> { knitter.skills.map(skill => skill.percent()) }

expect names(Crew().who_knows(:heel)) == ["Martha", "Agnes", "Hannah"]

test "nobody is posted to a step that they don't know" {
  var crew = Crew()
  crew.post(jonas, :heel)
  expect crew.knitters[jonas].duty == :free
  crew.post(jonas, :leg)
  expect Step.all.filter(step => crew.knitters[jonas].takes_on(step)) == [:leg]
}

test "a season fades only the skills that weren't practiced" {
  var crew = Crew(), news = List<News>()
  crew.practice(martha, :heel, 150)
  crew.pass_season(200, edit news)
  expect percents(crew.knitters[martha]) == [58, 63, 86, 58, 68]
}

test "someone who forgets the step that they're posted to is set free" {
  var crew = Crew(), news = List<News>()
  crew.post(jonas, :cuff)
  for season in 2..=24 { crew.pass_season(season * 100, edit news) }
  expect crew.knitters[jonas].duty == :free
  expect news.has(:forgot(crew.knitters[jonas].person, :cuff))
}

test "an heir begins at what their parent knew, but for the heel" {
  var crew = Crew(), news = List<News>()
  crew.pass_year(calendar.start_of(1886), edit news)
  crew.pass_year(calendar.start_of(1893), edit news)
  expect names(crew.knitters[..2]) == ["Edith", "Walter"]
  expect percents(crew.knitters[martha]) == [30, 30, 0, 30, 30]
  expect percents(crew.knitters[jonas]) == [30, 30, 0, 30, 0]
}

test "with no apprentices, the heel leaves with Hannah in 1896" {
  var crew = Crew(), news = List<News>()
  for year in 1881..1896 { crew.pass_year(calendar.start_of(year), edit news) }
  expect names(crew.who_knows(:heel)) == ["Hannah"]
  crew.pass_year(calendar.start_of(1896), edit news)
  expect not crew.knows(:heel)
}
