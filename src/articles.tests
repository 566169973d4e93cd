test "a stored article gets today's keys, and its credits cover what their quotes now match" {
  text = "نشرت الوكالة فيديو الحادث، ثم حذفت ڤيديو الحادث"
  credit = Credit { publisher: "mena", span: Span { start: 2, end: 4 } }
  article = Article.upgrade(ArticleV2 {
    publisher: "nile",
    title: "خبر",
    url: "https://nile.example/1",
    published_at: Moment.epoch(),
    text,
    words: words.split(text).map(word => Word { ..word, key: word.start }),
    credits: [credit],
  })

  expect article.text == text and article.words == words.split(text)
  expect article.credits == [credit, Credit { ..credit, span: Span { start: 6, end: 8 } }]
}
