// Editors load articles, with the credits that each one declares.
import error
import format
import json { Json }
import server/http { Created, Reply, Request, Response, SignedIn }
import server/verbs { Verbs }
import ./paging { Paging }
import ./room
import ../access
import ../articles { Article, Credit }
import ../attribution { Right }
import ../copies
import ../holders
import ../passages
import ../reviews
import ../spans { Span }
import ../state { database, Name, PublisherId }
import ../words { Word }
import ../changes

pub fn add_routes(edit router: http.Router<Text>) {
  router.read("GET /articles", list)
  router.read("GET /articles/:id", show)
  router.read("GET /articles/:id/attribution", show_attribution)

  // These search a whole article for copies.
  router.with(http.Options { max_body: max_body_with_text, cpu: 5s }, group => {
    group.write("POST /articles", load)
    group.write("DELETE /articles/:id", remove)
  })
}

pub type Body = Text where 1 <= it.size <= 200_000

// The longest Body takes 1.2 MB if it's all escapes.
pub const max_body_with_text = 2_000_000

// Sites link to this, so it mustn't be a javascript: address.
type Url = Text
  where it.size <= 4_000 and (it.starts_with("https://") or it.starts_with("http://")),
    "must be an http or https address of at most 4,000 bytes"

// A credit with no `quote` is for the whole article.
data NewCredit { publisher: PublisherId, quote: Body? }
type NewCredits = List<NewCredit> where it.size <= 100

data NewArticle is Json {
  publisher: PublisherId,
  title: Name,
  url: Url,
  published_at: Moment,
  text: Body,
  credits: NewCredits = [],
}

pub data Summary {
  id: Text,
  publisher: Text,
  title: Text,
  url: Text,
  published_at: Moment,
  words: Int,
}

pub Summary is Json

pub fn summary(id: Str, article: Article) -> Summary {
  Article { publisher, title, url, published_at, .. } = article
  Summary { id, publisher, title, url, published_at, words: article.words.size }
}

// Every place where the quote is, of which there's at least one.
pub fn locate(text: [Word], quote: Str) -> List<Span> {
  found = words.find_all(text, words.split(quote))
  error.check(not found.is_empty(), "a quote isn't in the article", code: "quote_not_found")
  found
}

// A passage that's in n places of an article has n printings in it for each of those places, and
// passes and attributions go through them all.
const max_repeats = 100

fn NewArticle.to_article(self) -> Article {
  split = words.split(@text)
  error.check(not split.is_empty(), "the text has no words", code: "no_words")
  if passages.most_repeats(split) > max_repeats {
    fail error.new(422, "the same ten words are in over 100 places", code: "too_repetitive")
  }

  var credits = List<Credit>()
  for credit in @credits {
    places: List<Span> = if credit.quote is some(quote) {
      locate(split, quote)
    } else {
      [Span { start: 0, end: split.size }]
    }

    for span in places { credits.push(Credit { publisher: credit.publisher, span }) }
    error.check(
      credits.size <= 1_000,
      "the credits' quotes are in over 1,000 places",
      code: "too_many_credits",
    )
  }

  Article {
    publisher: @publisher,
    title: @title,
    url: @url,
    published_at: @published_at,
    text: @text,
    words: split,
    credits,
  }
}

fn load(caller: SignedIn<Text>, request: Request, new: NewArticle) -> Response {
  access.permit_read(database.state(), caller, :use_newsroom)  // before the costly part
  article = request.compute(() => new.to_article())
  spare = room.measure()
  database.write(request, caller, (state, tx) => {
    access.permit_change(state, tx, :use_newsroom)
    are_known = state.publishers.has(article.publisher)
      and article.credits.all(credit => state.publishers.has(credit.publisher))
    error.check(are_known, "there's no such publisher", code: "unknown_publisher")

    if state.has_loaded(article) {
      fail error.conflict("that article is already loaded", code: "already_loaded")
    }

    spare.check()
    id = tx.new_id()
    if not changes.add_article(edit state, id, article, tx.now) {
      fail error.conflict(
        "it's dated in the future, and a pass is on its words",
        code: "in_the_future",
      )
    }

    Created(summary(id, article)).respond()
  })
}

fn remove(caller: SignedIn<Text>, request: Request, id: Str) -> Response {
  database.write(request, caller, (state, tx) => {
    access.permit_change(state, tx, :use_newsroom)
    if not state.articles.has(id) { fail error.not_found() }
    tx.allow_when_full()
    changes.remove_article(edit state, id, tx.now)
    http.empty(204)
  })
}

data ArticleList { articles: List<Summary>, next: Text? }
ArticleList is Json { writes_null = true }

fn list(caller: SignedIn<Text>, request: Request, paging: Paging) -> ArticleList {
  database.read(request, state => {
    access.permit_read(state, caller, :use_newsroom)
    page =
      state.articles.all().reversed().page(paging.from, paging.limit, (id, row) => summary(id, row))
    ArticleList { articles: page.items, next: page.next }
  })
}

data CreditView { publisher: Text, span: Span }
data ArticleView is Json { article: format.Flat<Summary>, text: Text, credits: List<CreditView> }

fn show(caller: SignedIn<Text>, request: Request, id: Str) -> ArticleView {
  database.read(request, state => {
    access.permit_read(state, caller, :use_newsroom)
    article = error.found(state.articles.get(id))
    credits =
      article.credits.map(credit => CreditView { publisher: credit.publisher, span: credit.span })
    ArticleView { article: format.Flat(summary(id, article)), text: article.text, credits }
  })
}

data PassageView { span: Span, text: Text, rights: List<Right> }

// The words at `span` in the article that was asked about are at `their_span` in this one.
data CopyView { article: Text, publisher: Text, published_at: Moment, span: Span, their_span: Span }
data AttributionView is Json { passages: List<PassageView>, copies: List<CopyView> }

fn show_attribution(caller: SignedIn<Text>, request: Request, id: Str) -> AttributionView {
  database.read(request, state => {
    access.permit_read(state, caller, :use_newsroom)
    article = error.found(state.articles.get(id))
    found = copies.of_whole(state, id)
    AttributionView {
      passages: holders.attribute(found).map(portion => {
        PassageView {
          span: portion.span,
          text: article.quote(portion.span),
          rights: portion.rights,
        }
      }),
      copies: found[1..].map(other => CopyView {
        article: other.article,
        publisher: other.publisher,
        published_at: other.published_at,
        span: other.span,
        their_span: other.span.moved_by(other.offset),
      }),
    }
  })
}
