// How figures and lists are written.

pub fn pounds(amount: Int) -> Text {
  if amount < 0 { "−£{(-amount).with_commas()}" } else { "£{amount.with_commas()}" }
}

expect [0, 1250, -40].map(pounds) == ["£0", "£1,250", "−£40"]

pub fn seasons(count: Int) -> Text {
  if count % 4 == 0 {
    (count / 4).with_noun("year", "years")
  } else {
    count.with_noun("season", "seasons")
  }
}

expect [3, 8].map(seasons) == ["3 seasons", "2 years"]

pub fn listed(items: [Text], conjunction: Str) -> Text {
  last = items.last() else return ""
  if items.size == 1 { last } else { "{items[..items.size - 1].join(", ")} {conjunction} {last}" }
}

expect listed(["Ada"], "and") == "Ada"
expect listed(["Ada", "Ivy", "Tom"], "or") == "Ada, Ivy or Tom"
