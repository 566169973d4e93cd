import url
import server/store
import ./spans { Span }
import ./words { Word }

// These words of an article are declared to be this publisher's.
pub data Credit { publisher: Text, span: Span }

pub data Article {
  publisher: Text,
  title: Text,
  url: Text,
  published_at: Moment,
  text: Text,
  words: List<Word>,
  credits: List<Credit>,
}

pub Article is store.Row {
  version = 2
  fn upgrade(take old: ArticleV1) -> Article {
    Article {
      words: old.words.map(word => words.with_new_key(old.text, word)),
      publisher: old.publisher,
      title: old.title,
      url: old.url,
      published_at: old.published_at,
      text: old.text,
      credits: old.credits,
    }
  }
}

// Its words' keys kept a ي that came before ئ.
data ArticleV1 {
  publisher: Text,
  title: Text,
  url: Text,
  published_at: Moment,
  text: Text,
  words: List<Word>,
  credits: List<Credit>,
}

pub ArticleV1 is store.Row

pub fn Article.whole(self) -> Span { Span { start: 0, end: @words.size } }

// The same for all spellings of its url. It's only compared, and never shown or followed.
pub fn Article.address(self) -> Text {
  rest = @url.cut_text("://").1 else @url[..]
  site_size = rest.find_in(ascii_set("/?#")) else rest.size
  path_end = rest.find_in(ascii_set("?#")) else rest.size
  site = rest[..site_size].lower_ascii()
  host = site.trim_suffix(":80").trim_suffix(":443").trim_suffix(".")
  path = url.remove_dot_segments(rest[site_size..path_end])
  page = "/{path.trim_prefix("/")}{rest[path_end..]}"
  "{host}{page.percent_decode() else page}"
}

pub fn Article.has_words_of(self, other: Article) -> Bool {
  @words.map(word => word.key) == other.words.map(word => word.key)
}

pub fn Article.quote(self, span: Span) -> Text { words.cut(@text, @words, span) }
