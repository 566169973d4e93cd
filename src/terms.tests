const noon = Moment.from_seconds(1_800_000_000)

const usual = Terms {
  excerpt_words: 30,
  article_words: 60,
  delay_seconds: 600,
  display_seconds: 3_600,
}

test "display begins as the delay ends, and lasts for the period" {
  expect refusal(usual, noon, noon + 599s) == :too_early
  expect refusal(usual, noon, noon + 600s) is none
  expect refusal(usual, noon, noon + 4_199s) is none
  expect refusal(usual, noon, noon + 4_200s) == :period_over
}

test "an agreement's end cuts the period short" {
  ending = Terms { ..usual, ends_at: noon + 20m }
  expect ending.closes_at(noon) == noon + 20m
  expect refusal(ending, noon, noon + 19m) is none
  expect refusal(ending, noon, noon + 20m) == :no_agreement
  expect refusal(none, noon, noon + 19m) == :no_agreement
}

test "an article that's dated in the future waits for its date" {
  expect refusal(Terms { ..usual, delay_seconds: 0 }, noon + 1ms, noon) == :too_early
}
