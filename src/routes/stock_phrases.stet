// The admin lists the stock phrases, such as official formulas and footers, that make no copies.
import error
import json { Json }
import server/http { Created, Reply, Request, Response, SignedIn, Staff }
import server/verbs { Verbs }
import ./paging { Paging }
import ../access
import ../reviews
import ../state { database }
import ../stock { Phrase }
import ../words
import ../changes

pub fn add_routes(edit router: http.Router<Text>) {
  router.read("GET /stock-phrases", list)

  // These search every article for the phrase.
  router.with(http.Options { cpu: 5s }, group => {
    group.write("POST /stock-phrases", add)
    group.write("DELETE /stock-phrases/:id", remove)
  })
}

const max_phrases = 1_000

data NewPhrase is Json { text: Text }
data PhraseView is Json { id: Text, text: Text }

fn add(admin: Staff<Text>, request: Request, new: NewPhrase) -> Response {
  split = words.split(new.text)
  error.check(
    stock.min_phrase_words <= split.size <= stock.max_phrase_words,
    "a phrase has 5 to 40 words",
    code: "out_of_range",
  )

  phrase = Phrase { text: new.text, words: split }
  database.write(request, admin, (state, tx) => {
    if stock.sizes_at_start(state.stock_phrases, split).has(split.size) {
      fail error.conflict("that phrase is already listed", code: "already_listed")
    }

    if state.stock_phrases.size() >= max_phrases {
      fail error.conflict("1,000 phrases are already listed", code: "too_many_phrases")
    }

    id = tx.new_id()
    changes.list_phrase(edit state, id, phrase, tx.now)
    Created(PhraseView { id, text: phrase.text }).respond()
  })
}

fn remove(admin: Staff<Text>, request: Request, id: Str) -> Response {
  database.write(request, admin, (state, tx) => {
    if not state.stock_phrases.has(id) { fail error.not_found() }
    tx.allow_when_full()
    changes.delete_phrase(edit state, id, tx.now)
    http.empty(204)
  })
}

data PhraseList { stock_phrases: List<PhraseView>, next: Text? }
PhraseList is Json { writes_null = true }

fn list(caller: SignedIn<Text>, request: Request, paging: Paging) -> PhraseList {
  database.read(request, state => {
    access.permit_read(state, caller, :use_newsroom)
    page = state.stock_phrases.all()
      .page(paging.from, paging.limit, (id, phrase) => PhraseView { id, text: phrase.text })
    PhraseList { stock_phrases: page.items, next: page.next }
  })
}
