// Editors ask for display passes, and sites read what each one shows.
import error
import json { Json }
import tasks
import server/http { Created, Reply, Request, Response, SignedIn }
import server/verbs { Verbs }
import ./articles { Body, locate, max_body_with_text }
import ./paging { Paging }
import ./room
import ../access
import ../excerpts
import ../line
import ../passes { Cause, Change, Event, Excerpt, Pass, max_words }
import ../permissions
import ../reviews
import ../spans { Span }
import ../state { admin_role, database, State }
import ../terms { Refusal }
import ../issuing
import ../background

pub fn add_routes(edit router: http.Router<Text>) {
  // A search can take a second if its words are in thousands of articles.
  router.with(
    http.Options { max_body: max_body_with_text, cpu: 2s },
    group => group.write("POST /passes", issue),
  )

  // A pass that's shortened a word at a time may have 200 MB of words, and as much again as JSON.
  router.with(http.Options { memory: 512 << 20, cpu: 2s }, group => {
    group.read("GET /passes", list)
    group.read("GET /publishers/:id/passes", list_relying_on)
    group.read("GET /passes/:id", show)
  })

  router.write("DELETE /passes/:id", release)
}

data Party { id: Text, name: Text }

// `rights_holders` has those, apart from the source, whose permission the excerpt needs.
data ExcerptView {
  text: Text,
  words: Int,
  reworded: Bool,
  until: Moment,
  source: Party,
  rights_holders: List<Party>,
  url: Text,
  article: Text,
  span: Span,
}

data EventView { at: Moment, change: Change, cause: Cause, article: Text, span: Span, text: Text? }
EventView is Json { writes_null = true }

type Standing = live | under_review | ended

data PassView {
  id: Text,
  status: Standing,
  follow_edits: Bool,
  excerpt: ExcerptView?,
  history: List<EventView>,
}

PassView is Json { writes_null = true }

fn party(state: State, id: Str) -> Party {
  Party { id, name: state.publishers.get(id)?.name else panic("publishers aren't removed") }
}

// The text is the stored article's own bytes, from the span's first word to its last.
spec fn is_cut_from(text: Str, state: State, id: Str, span: Span) -> Bool {
  article = state.articles.row(id) else return false
  Span { start, end } = span
  if not (start < end <= article.words.size) { return false }
  (from, to) = (article.words[start].start, article.words[end - 1].end)
  from <= to <= article.text.size and text.bytes == article.text.bytes[from..to]
}

spec fn is_verbatim(shown: ExcerptView, state: State, excerpt: Excerpt) -> Bool {
  is_cut_from(shown.text, state, excerpt.article, excerpt.span)
}

// It's `reworded` just if its pass follows edits, and its words aren't those that were asked for,
// from the first that it keeps to the last.
spec fn says_if_reworded(shown: ExcerptView, state: State, excerpt: Excerpt) -> Bool {
  own = excerpt.wording else return not shown.reworded
  article = state.articles.row(excerpt.article) else return false
  first = own.kept.first()?.word else return false
  last = own.kept.last()?.word else return false
  Span { start, end } = excerpt.span
  is_as_asked = end - start == last + 1 - first and every i in 0..end - start {
    article.words.get(start + i)?.key == own.asked.get(first + i)
  }

  shown.reworded != is_as_asked
}

fn excerpt_view(state: State, excerpt: Excerpt) -> ExcerptView {
  claim is_verbatim(result, state, excerpt) and says_if_reworded(result, state, excerpt)

  state.with_article(excerpt.article, article => ExcerptView {
    text: article.quote(excerpt.span),
    words: excerpt.span.size(),
    reworded: excerpt.is_reworded(article.words),
    until: excerpts.runs_out_at(state, excerpt.charges),  // The stored one may await a sweep.
    source: party(state, article.publisher),
    rights_holders: excerpt.publishers()
      .filter(id => id != article.publisher)
      .map(id => party(state, id)),
    url: article.url,
    article: excerpt.article,
    span: excerpt.span,
  })
}

// The entry is the stored event, with its words just if they're still stored and the caller may
// have them.
spec fn tells(
  entry: EventView,
  state: State,
  event: Event,
  shown: Excerpt?,
  reads_articles: Bool,
) -> Bool {
  Event { at, change, cause, article, span } = event
  if (entry.at, entry.change, entry.cause) != (at, change, cause) { return false }
  if entry.article != article or entry.span != span { return false }
  may_have = reads_articles or (shown?.article == some(article) and shown?.span == some(span))
  match entry.text {
    some(text) => may_have and is_cut_from(text, state, article, span)
    none => not may_have or state.articles.row(article) is none
  }
}

// Articles are never edited, and one that's loaded again has a new id, so this cuts just what the
// pass showed then. Past words may have been withdrawn, and count against no allowance. So they're
// only for a caller who could read the whole article, and others get just those on display.
fn event_view(state: State, event: Event, shown: Excerpt?, reads_articles: Bool) -> EventView {
  claim tells(result, state, event, shown, reads_articles)

  Event { at, change, cause, article, span } = event
  is_on_display = shown is some(excerpt) and excerpt.article == article and excerpt.span == span
  text: Text? = if reads_articles or is_on_display {
    state.articles.read(article, source => source.quote(span))
  } else {
    none
  }

  EventView { at, change, cause, article, span, text }
}

fn view(state: State, caller: SignedIn<Text>, id: Str, pass: Pass, now: Moment) -> PassView {
  claim match (result.excerpt, permissions.on_display(state, pass, now)) {
    (some(shown), some(excerpt)) =>
      is_verbatim(shown, state, excerpt) and says_if_reworded(shown, state, excerpt)
    (none, none) => true
    else => false
  }

  claim result.history.size == pass.history.size and every i, event in pass.history {
    tells(
      result.history[i],
      state,
      event,
      permissions.on_display(state, pass, now),
      caller.role >= admin_role or state.roles.row(caller.id) is some(:editor),
    )
  }

  // Unless it's for an editor or the admin, a history has no words but the excerpt's.
  claim if caller.role < admin_role and state.roles.row(caller.id) is not some(:editor) {
    every entry in result.history {
      if entry.text is some(text) {
        result.excerpt is some(shown) and text.bytes == shown.text.bytes
      }
    }
  }

  on_display = permissions.on_display(state, pass, now)
  excerpt = on_display.map(shown => excerpt_view(state, shown))
  status: Standing = if excerpt is not none {
    :live
  } else if pass.status is :ended {
    :ended
  } else {
    :under_review
  }

  reads_articles = access.may(state, caller.id, caller.role, :use_newsroom)
  history = pass.history.map(event => event_view(state, event, on_display, reads_articles))
  PassView { id, status, follow_edits: pass.follow_edits, excerpt, history }
}

fn show(caller: SignedIn<Text>, request: Request, id: Str) -> PassView {
  now = Clock.now()
  database.read(request, state => {
    access.permit_read(state, caller, :display)
    view(state, caller, id, error.found(state.passes.get(id)), now)
  })
}

data PassList { passes: List<PassView>, next: Text? }
PassList is Json { writes_null = true }

fn list(caller: SignedIn<Text>, request: Request, paging: Paging) -> PassList {
  now = Clock.now()
  database.read(request, state => {
    access.permit_read(state, caller, :use_newsroom)
    page = state.passes.all()
      .reversed()
      .page(paging.from, paging.limit, (id, pass) => view(state, caller, id, pass, now))
    PassList { passes: page.items, next: page.next }
  })
}

// The live passes that need this publisher's permission, whichever paper they're from.
fn list_relying_on(caller: SignedIn<Text>, request: Request, id: Str, paging: Paging) -> PassList {
  now = Clock.now()
  database.read(request, state => {
    access.permit_read(state, caller, :see_publisher(id))
    if not state.publishers.has(id) { fail error.not_found() }
    rows = state.passes.all_with_key(it => it.publisher, id).reversed()
    page = rows.page(
      paging.from,
      paging.limit,
      (pass_id, pass) => view(state, caller, pass_id, pass, now),
    )
    PassList { passes: page.items, next: page.next }
  })
}

type Length = Int where 1 <= it <= max_words

// The words are either a `quote`, or as many as `words` from `from_word` on.
data NewPass is Json {
  article: Text,
  quote: Body?,
  from_word: Size?,
  words: Length?,
  min_words: Length = 1,
  follow_edits: Bool = false,
}

fn NewPass.wanted(self, state: State) -> Span {
  wanted = error.found(state.articles.read(@article, article => match (@quote, @from_word, @words) {
    (some(quote), none, none) => locate(article.words, quote)[0]
    (none, _, some(size)) => {
      start = @from_word else 0
      error.check(
        start < article.words.size,
        "from_word is past the article's end",
        code: "out_of_range",
      )
      Span { start, end: min(start + size, article.words.size) }
    }
    else => fail error.bad_request(
      "send either quote, or words and perhaps from_word",
      code: "bad_selection",
    )
  }))

  error.check(
    @min_words <= wanted.size() <= max_words,
    "ask for min_words to 1,000 words",
    code: "out_of_range",
  )
  wanted
}

table not_permitted(refusal: Refusal?) -> error.Error {
  some(:no_agreement) => error.conflict("a publisher of these words has no agreement in force", code: "no_agreement")
  some(:too_early)    => error.conflict("a publisher's delay isn't over", code: "too_early")
  some(:period_over)  => error.conflict("a publisher's display period is over", code: "period_over")
  none                => error.conflict("the agreed lengths leave too few words", code: "allowance_used")
}

data Issued is Json { id: Text }

fn save(caller: SignedIn<Text>, request: Request, new: NewPass) -> Response {
  spare = room.measure()
  database.write(request, caller, (state, tx) => {
    access.permit_change(state, tx, :use_newsroom)
    wanted = new.wanted(state)

    // Passes that were taken down have first call on the words that they freed.
    if line.has_waiting(state, tx.now) {
      tx.rollback()  // so that the request may write again
      fail error.with_retry_after(
        error.unavailable("passes are under review", code: "reviewing"),
        1s,
      )
    }

    id = tx.new_id()
    match issuing.issue(
      edit state,
      id,
      new.article,
      wanted,
      new.min_words,
      tx.now,
      new.follow_edits,
    ) {
      :issued => {
        spare.check()
        Created(Issued { id }).respond()
      }
      :not_permitted => fail not_permitted(excerpts.obstacle(state, new.article, wanted, tx.now))
      :splits_number => fail error.conflict(
        "too few words are left without part of a number",
        code: "splits_number",
      )
    }
  })
}

// Reviews may begin between the wait and the change, so it goes on trying until its time is up.
fn save_after_reviews(caller: SignedIn<Text>, request: Request, new: NewPass) -> Response {
  deadline = Clock.monotonic() + background.longest_wait
  loop {
    background.wait_for_reviews(deadline)
    if Clock.monotonic() >= deadline { return save(caller, request, new) }
    return save(caller, request, new) catch error.Error { code: "reviewing", .. } {
      if tasks.sleep(5ms) is not :woke { fail error.unavailable("the request was canceled") }
      continue
    }
  }
}

fn issue(caller: SignedIn<Text>, request: Request, new: NewPass) -> Created<PassView> {
  saved = save_after_reviews(caller, request, new)

  // A repeated request gets the stored response, which mustn't have an excerpt that was since
  // withdrawn. So that has only the id, and the pass is read as it is now.
  issued = json.try_decode<Issued>(saved.bytes()?.utf8() else panic("the response is JSON"))
    else panic("the response has an id")
  Created(show(caller, request, issued.id))
}

fn release(caller: SignedIn<Text>, request: Request, id: Str) -> Response {
  database.write(request, caller, (state, tx) => {
    access.permit_change(state, tx, :use_newsroom)
    tx.allow_when_full()
    if not state.passes.update(id, pass => pass.end(:released, tx.now)) { fail error.not_found() }
    http.empty(204)
  })
}
