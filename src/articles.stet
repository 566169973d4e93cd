import url
import server/store
import ./spans { Span }
import ./words { Word }

// These words of an article are declared to be this publisher's.
pub data Credit { publisher: Text, span: Span }

pub data Article {
  publisher: Text,
  title: Text,
  url: Text,
  published_at: Moment,
  text: Text,
  words: List<Word>,
  credits: List<Credit>,
}

pub Article is store.Row {
  version = 3
  fn upgrade(take old: ArticleV2) -> Article {
    rekeyed = old.words.map(word => words.with_new_key(old.text, word))
    Article {
      credits: in_every_place(old.credits, rekeyed),
      words: rekeyed,
      publisher: old.publisher,
      title: old.title,
      url: old.url,
      published_at: old.published_at,
      text: old.text,
    }
  }
}

// A credit covers every place where its quote is, and new keys may match it in more of them.
fn in_every_place(credits: [Credit], text: [Word]) -> List<Credit> {
  claim never panics

  var all: List<Credit> = copy credits, looked_for = Set<(Text, List<u64>)>()
  for Credit { publisher, span } in credits {
    quote = text.slice(span.start, span.end) else continue
    if not looked_for.add((publisher, quote.map(word => word.key))) { continue }
    for place in words.find_all(text, quote) { all.push_unique(Credit { publisher, span: place }) }
  }

  all
}

// Its words' keys told ڤ, چ and پ from ف, ج and ب.
data ArticleV2 {
  publisher: Text,
  title: Text,
  url: Text,
  published_at: Moment,
  text: Text,
  words: List<Word>,
  credits: List<Credit>,
}

pub ArticleV2 is store.Row {
  version = 2
  fn upgrade(take old: ArticleV1) -> ArticleV2 {
    ArticleV2 {
      words: old.words.map(word => words.with_new_key(old.text, word)),
      publisher: old.publisher,
      title: old.title,
      url: old.url,
      published_at: old.published_at,
      text: old.text,
      credits: old.credits,
    }
  }
}

// Its words' keys kept a ي that came before ئ.
data ArticleV1 {
  publisher: Text,
  title: Text,
  url: Text,
  published_at: Moment,
  text: Text,
  words: List<Word>,
  credits: List<Credit>,
}

pub ArticleV1 is store.Row

pub fn Article.whole(self) -> Span { Span { start: 0, end: @words.size } }

// The same for all spellings of its url. It's only compared, and never shown or followed.
pub fn Article.address(self) -> Text {
  rest = @url.cut_text("://").1 else @url[..]
  site_size = rest.find_in(ascii_set("/?#")) else rest.size
  path_end = rest.find_in(ascii_set("?#")) else rest.size
  site = rest[..site_size].lower_ascii()
  host = site.trim_suffix(":80").trim_suffix(":443").trim_suffix(".")
  path = url.remove_dot_segments(rest[site_size..path_end])
  page = "/{path.trim_prefix("/")}{rest[path_end..]}"
  "{host}{page.percent_decode() else page}"
}

pub fn Article.has_words_of(self, other: Article) -> Bool {
  @words.map(word => word.key) == other.words.map(word => word.key)
}

pub fn Article.quote(self, span: Span) -> Text { words.cut(@text, @words, span) }

// Whether an excerpt that begins or ends just before the word `at` parts joined words.
pub fn Article.is_joined_at(self, at: Int) -> Bool {
  0 < at < @words.size and words.are_joined(@text, @words[at - 1], @words[at])
}
