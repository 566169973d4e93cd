// Texts and rows for the tests to work with.
import ./articles { Article, Credit }
import ./state { Kind, Publisher, State }
import ./stock { Phrase }
import ./words { Word }

// The numbers from `start` up to, but not including, `end`.
pub fn counting(start: Int, end: Int) -> List<Int> { List.filled_by(end - start, i => start + i) }

// A text that has a word for each number.
pub fn written(numbers: [Int]) -> Text { numbers.map(number => "خبر{number}").join(" ") }

// Some words of one long report, whose words all differ.
pub fn numbered(start: Int, end: Int) -> Text { written(counting(start, end)) }

pub fn article(
  url: Str,
  publisher: Str,
  text: Str,
  published_at: Moment = Moment.epoch(),
  take credits: List<Credit> = [],
) -> Article {
  Article { publisher, title: "خبر", url, published_at, text, words: words.split(text), credits }
}

pub fn phrase(text: Str) -> Phrase { Phrase { text, words: words.split(text) } }

// The agencies are mena and afp, and any other id is a paper's.
pub fn add_publisher(edit state: State, id: Str) {
  kind: Kind = if id == "mena" or id == "afp" { :agency } else { :paper }
  state.publishers.insert(id, Publisher { name: id, kind })
}

// Adds a publisher, and an article of theirs that has the same id.
pub fn add_printer(edit state: State, id: Str, text: Str, published_at: Moment = Moment.epoch()) {
  add_publisher(edit state, id)
  state.articles.insert(id, article(id, id, text, published_at))
}

// Words that have these keys, and no text.
pub fn keyed(keys: [Int]) -> List<Word> {
  keys.map(key => Word { key: u64(key), start: 0, end: 0 })
}

// Parts of one text that repeats itself, so that runs are common and overlap.
pub fn patchwork(parts: [(u8, u8)]) -> List<Int> {
  parts.first_items(5)
    .flat_map(((from, size)) => counting(from % 7, from % 7 + size % 23).map(n => n % 7))
}
