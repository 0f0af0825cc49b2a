// How figures and lists are written.

pub fn pounds(amount: Int) -> Text {
  if amount < 0 { "−£{(-amount).with_commas()}" } else { "£{amount.with_commas()}" }
}

expect [0, 1250, -40].map(pounds) == ["£0", "£1,250", "−£40"]
