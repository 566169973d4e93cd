// Finds the stored copies of an article's words.
import ./articles { Article, Credit }
import ./search { Search }
import ./spans { Marks, Span }
import ./state { State }

// An article that prints some words of the one that was asked about. `span` and the credits' spans
// are positions in the one that was asked about, and the words are `offset` later in this one.
pub data Printing {
  article: Text,
  publisher: Text,
  is_agency: Bool,
  published_at: Moment,
  span: Span,
  offset: Int,
  credits: List<Credit>,
}

fn printing(state: State, id: Str, article: Article, span: Span, offset: Int) -> Printing {
  // Each credit covers the same words as in the article that declares it.
  claim every word in span.start..span.end {
    every name: Text {
      result.credits.any(
        credit => credit.publisher == name and credit.span.start <= word < credit.span.end
      )
        == article.credits.any(
          credit => credit.publisher == name
            and credit.span.start <= word + offset < credit.span.end
        )
    }
  }

  publisher = state.publishers.get(article.publisher) else panic("publishers aren't removed")
  credits = article.credits.filter_map(credit => {
    covered = try credit.span.overlap(span.moved_by(offset))
    Credit { publisher: credit.publisher, span: covered.moved_by(-offset) }
  })

  Printing {
    article: id,
    publisher: article.publisher,
    is_agency: publisher.kind == :agency,
    published_at: article.published_at,
    span,
    offset,
    credits,
  }
}

// The printings of a stored article's wanted words. The first is its own.
pub fn printings(state: State, id: Str, wanted: Span) -> List<Printing> {
  var search = Search()
  printings_by(edit search, state, id, wanted)
}

// The same, by a search that may have found them already.
pub fn printings_by(edit search: Search, state: State, id: Str, wanted: Span) -> List<Printing> {
  var found: List<Printing> = [
    state.with_article(id, article => printing(state, id, article, wanted, 0)),
  ]
  runs = search.runs_by_article(state, id, wanted)
  for other_id in runs.keys().sorted() {
    found += state.with_article(other_id, other => {
      runs[other_id]
        .filter(run => other_id != id or run.offset != 0)
        .map(run => printing(state, other_id, other, run.span, run.offset))
    })
  }

  found
}

// The printings of all of a stored article's words.
pub fn of_whole(state: State, id: Str) -> List<Printing> {
  printings(state, id, state.with_article(id, article => article.whole()))
}

// All the words that are printings of any of a stored article's, without which is a copy of which.
pub fn shared_with(state: State, id: Str) -> Marks {
  search.mark_printings(state, id, state.with_article(id, article => article.whole()))
}
