// Trims a chosen excerpt, so that it shows all of a number or none of it.
import ./articles { Article }
import ./edits
import ./excerpts
import ./passes { Excerpt, Wording }
import ./spans { Span }
import ./state { State }

spec fn keeps(excerpt: Excerpt, at: Int) -> Bool {
  excerpt.span.start <= at < excerpt.span.end
    and if excerpt.wording is some(own) { own.kept.any(kept => kept.at == at) }
}

// Neither of its ends parts joined words.
pub spec fn is_whole(excerpt: Excerpt, state: State) -> Bool {
  state.articles.row(excerpt.article) is some(article)
    and not article.is_joined_at(excerpt.span.start)
    and not article.is_joined_at(excerpt.span.end)
}

spec fn may_start(article: Article, excerpt: Excerpt, start: Int) -> Bool {
  keeps(excerpt, start) and not article.is_joined_at(start)
}

spec fn may_end(article: Article, excerpt: Excerpt, end: Int) -> Bool {
  keeps(excerpt, end - 1) and not article.is_joined_at(end)
}

// These words of the excerpt begin and end with ones that it keeps, and part no joined words.
pub spec fn is_clean_part(article: Article, excerpt: Excerpt, start: Int, end: Int) -> Bool {
  start < end and may_start(article, excerpt, start) and may_end(article, excerpt, end)
}

// It's a clean part that takes in all the others, or none if there aren't any.
spec fn is_widest_part(span: Span?, article: Article, excerpt: Excerpt) -> Bool {
  (if span is some(part) { is_clean_part(article, excerpt, part.start, part.end) })
    and every start: Int, end: Int {
      if is_clean_part(article, excerpt, start, end) {
        span is some(part) and part.start <= start and end <= part.end
      }
    }
}

// It's the widest clean part of what was chosen. If that's less, it's charged just what that owes.
pub spec fn is_trimmed(left: Excerpt?, chosen: Excerpt, state: State, now: Moment) -> Bool {
  article = state.articles.row(chosen.article) else return false
  is_widest_part(left?.span, article, chosen)
    and if left is some(excerpt) {
      excerpt.article == chosen.article
        and (excerpt.wording is none) == (chosen.wording is none)
        and (identical(excerpt, chosen) or edits.is_lawful(excerpt, state, now))
    }
}

fn is_kept(excerpt: Excerpt, at: Size) -> Bool {
  own = excerpt.wording else return true
  own.kept.any(kept => kept.at == at)
}

fn widest_part(article: Article, excerpt: Excerpt) -> Span? {
  claim is_widest_part(result, article, excerpt)

  var start = excerpt.span.start, end = excerpt.span.end
  while start < end and (not is_kept(excerpt, start) or article.is_joined_at(start)) {
    invariant every at in excerpt.span.start..start { not may_start(article, excerpt, at) }

    start += 1
  }

  while start < end and (not is_kept(excerpt, end - 1) or article.is_joined_at(end)) { end -= 1 }

  if start < end { Span { start, end } } else { none }
}

pub fn trim(state: State, chosen: Excerpt, now: Moment) -> Excerpt? {
  claim is_trimmed(result, chosen, state, now)

  span = try state.with_article(chosen.article, article => widest_part(article, chosen))
  if span == chosen.span { return chosen }
  wording =
    chosen.wording.map(own => Wording { ..own, kept: own.kept.filter(kept => span.has(kept.at)) })
  Excerpt { ..excerpts.exactly(state, chosen.article, span, now), wording }
}
