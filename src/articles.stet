import ./spans { Span }
import ./words { Word }

// These words of an article are declared to be this publisher's.
pub data Credit { publisher: Text, span: Span }

pub data Article {
  publisher: Text,
  title: Text,
  url: Text,
  published_at: Moment,
  text: Text,
  words: List<Word>,
  credits: List<Credit>,
}

pub fn Article.whole(self) -> Span { Span { start: 0, end: @words.size } }

pub fn Article.quote(self, span: Span) -> Text { words.cut(@text, @words, span) }
