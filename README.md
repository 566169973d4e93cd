# Permission to Quote the News

This is an HTTP service that tells a news aggregator which words of an article it may show.
Publishers grant excerpt lengths, delays and display periods, and editors load articles. An editor
then asks for a *display pass* for some words, and a site reads that pass to get its excerpt.

Many papers print the same agency reports. So the service finds the passages that articles share,
whatever their Arabic spelling and vowel marks, follows them past small edits, and works out whose
each one is. When an agreement narrows or ends, each pass that it forbids is *reviewed*: it moves to
another permitted copy of the same words, or is shortened, or ends. If it was asked for with
`follow_edits`, it may move to an edited copy too. NOTES.md has the rules.

## Running it

Build the server and start it:

    stet build
    ADMIN_NAME=admin ADMIN_PASSWORD='a long admin password' tmp/main

It listens on `HOST`:`PORT` (127.0.0.1:8080), and keeps its data in the folder `DATA` (data/).

Then run this in another terminal. Two papers carry an agency's report, and the one that's being
quoted withdraws. The last lines show the pass moving to the other paper's copy, in its spelling.

```sh
api() { curl -s -X "$1" "127.0.0.1:8080$2" -H "Authorization: Bearer $token" ${3:+--json "$3"}; echo; }
field() { grep -o "\"$1\":\"[^\"]*" | head -n 1 | cut -d '"' -f 4; }
first_id() { cut -d '"' -f 4; }
token=$(curl -s 127.0.0.1:8080/login --json '{"name":"admin","password":"a long admin password"}' | field token)

api POST /publishers '{"id":"mena","name":"أ ش أ","kind":"agency"}'
api POST /publishers '{"id":"nile","name":"النيل","kind":"paper"}'
api POST /publishers '{"id":"delta","name":"الدلتا","kind":"paper"}'
for id in mena nile delta; do
  api PUT /publishers/$id/agreement \
    '{"excerpt_words":8,"article_words":20,"delay_seconds":0,"display_seconds":86400}'
done

now=$(date -u +%FT%TZ)
article=$(api POST /articles '{"publisher":"nile","title":"المترو","url":"https://nile.example/1",
  "published_at":"'$now'","credits":[{"publisher":"mena"}],
  "text":"أعلنت وزارة النقل اليوم افتتاح المرحلة الأولى من الخط الرابع لمترو الأنفاق."}' | first_id)
api POST /articles '{"publisher":"delta","title":"المترو","url":"https://delta.example/1",
  "published_at":"'$now'",
  "text":"اَعْلَنَتْ وزاره النقل اليوم إفتتاح المرحله الاولي من الخط الرابع لمترو الانفاق"}'

pass=$(api POST /passes '{"article":"'$article'","words":4}' | first_id)
api GET /passes/$pass | field text    # أعلنت وزارة النقل اليوم
api DELETE /publishers/nile/agreement
api GET /passes/$pass | field text    # اَعْلَنَتْ وزاره النقل اليوم
```

## What's up to the people who use it

- **The admin lists the stock phrases,** such as official formulas and papers' footers, so that they
  make no copies. A phrase that isn't listed still belongs to whoever had it first.
- **Editors should load an agency's own report** if its copies are to share one allowance. Without
  it, copies of different parts have an allowance each.
- **Editors should credit a heavy rewrite.** A copy is only found if it still has ten words in a row
  unchanged, and then only for about 40 words around those. A heavier rewrite is the agency's only
  if it's credited.
- **Rewording can change the sense.** A pass with `follow_edits` may come to show a copy that has
  another name or number, or has gained or lost a "not". The service doesn't judge that. It sets
  `reworded` on the excerpt, so ask for `follow_edits` only where that will do.

An excerpt shows all of a number such as «3-1», «10:30» or «5 000 000», or none of it. That only
goes for digits, so **«5 ملايين» can still be cut to «5».**

## The API

Bodies are JSON, and times are RFC 3339. A `span` is `{start, end}` in words, from 0, without its
end. A failure is `{error, message}`. A list takes `?limit=` and `?from=`, which is the last page's
`next`. A write may carry an `Idempotency-Key`. The admin may use every route.

| Route | Who | What it takes or gives |
|-|-|-|
| `POST /login` | anyone | `name`, `password`. Gives a bearer `token` |
| `POST /logout` | any account | |
| `PUT /me/password` | any account | `old_password`, `new_password`. Gives a new `token` |
| `POST /accounts` | admin | `name`, `password`, `role`: `"editor"`, `"site"` or `{"publisher":ID}` |
| `GET /accounts`, `DELETE /accounts/:id` | admin | Lists them all, or disables one |
| `POST /publishers` | admin | `id`, `name`, `kind`: `"paper"` or `"agency"` |
| `GET /publishers` | editor | |
| `GET /publishers/:id` | editor, that publisher | The publisher and its `agreement` |
| `GET /publishers/:id/passes` | editor, that publisher | The live passes that need its permission |
| `PUT /publishers/:id/agreement` | that publisher | `excerpt_words`, `article_words`, `delay_seconds`, `display_seconds`, and optionally `ends_at` |
| `DELETE /publishers/:id/agreement` | that publisher | Withdraws |
| `POST /articles` | editor | `publisher`, `title`, `url`, `published_at`, `text`, and optionally `credits`: `[{publisher, quote}]`. A credit with no `quote` is for the whole text. |
| `GET /articles`, `GET /articles/:id`, `DELETE /articles/:id` | editor | |
| `GET /articles/:id/attribution` | editor | Whose each passage is and why, and its copies, with their copies |
| `POST /stock-phrases` | admin | `text`, of 5 to 40 words. Gives `id` and `text`, or 409 with `already_listed` or `too_many_phrases` |
| `GET /stock-phrases` | editor | `stock_phrases`, oldest first |
| `DELETE /stock-phrases/:id` | admin | |
| `POST /passes` | editor | `article`, and either `quote`, or `words` and optionally `from_word`, for at most 1,000 words. With `min_words`, it keeps that many or none. With `follow_edits` set to true, it may be reworded |
| `GET /passes/:id` | editor, site | `status`, `follow_edits`, `history`, and while it's live the `excerpt`: its `text`, `reworded`, `source`, `url`, `rights_holders` and `until` |
| `GET /passes`, `DELETE /passes/:id` | editor | Lists them, or releases one and frees its words |
| `GET /healthz` | anyone | |

An article with the same ten words in over 100 places gets 422 with `too_repetitive`. One that's
dated in the future gets 409 with `in_the_future`, and changes nothing, if it shares any word of a
pass that hasn't ended. Otherwise it's loaded, since it may be under embargo.

A pass is `live`, `under_review` or `ended`. It can change before its `until`, so a site has to read
it each time that it shows it. A request for a pass that nothing permits gets 409 with
`no_agreement`, `too_early`, `period_over` or `allowance_used`, or with `splits_number` if too few
words are left without part of a number.

Reviews usually take milliseconds. A change of agreement waits up to 5 s for them before it's
answered, and so does a request for a pass. If they're still going on then, that request gets 503
with `reviewing`, and should be sent again.

A pass's `history` has an entry for each change to what it shows, oldest first:

| Field | What it says |
|-|-|
| `at` | When the change was made |
| `change` | `issued`, `shortened` (to other words of the same article), `replaced` (from another article) or `ended` |
| `cause` | `requested`, `released`, `agreement_changed`, `time_ran_out`, `article_loaded`, `article_removed`, `phrase_listed`, `phrase_deleted`, or `attribution_changed` by a new version of the service |
| `article`, `span` | Where the words are that it showed after the change, or for `ended`, last showed |
| `text` | Those words, character for character as the excerpt had them. It's `null` once that article has been removed, even if it's loaded again |

Editors and the admin get the `text` of every entry, even after a withdrawal, as they can read whole
articles. **A site or a publisher gets `null` unless the pass has that `article` and `span` on
display now,** since past words may have been withdrawn, and count against no allowance.

## Limits

A load or a pass usually takes a few milliseconds. It takes longer if its words have many copies:
- **Loads slow down with hundreds of edited copies of one report.** With 400 words, 5% of them
  edited, the 60th copy took 0.05 s to load, and the 295th took 0.8 s.
- **Daily articles from one template are all copies of each other,** so each takes longer than the
  last. With a month of prayer times for 20 cities, or 80 days of 15 banks' dollar rates, a load
  takes up to 0.2 s. Requests get 422 with `over_cpu` after about 300 days of such prayer times, or
  80 days if 30 papers carry each, and after about 600 days of such rates. Before then, remove the
  old ones, or list the template's fixed words as stock phrases.
- **A common phrase is slow until it's listed.** If it's in 10,000 articles, a pass on it takes 0.6
  to 1.1 s, or twice that if it follows edits, and a load takes 2 to 3 s. Once it's listed, its
  printings cost nothing. Listing or deleting it holds up other writes for about 1.5 s if it's a
  lead or a footer, and for 3.5 s if it's in the middle of the articles.

All the data is held in memory too, where 10,000 articles of 500 words each take about 200 MB. Loads
and new passes get 507 with `memory` once 70% of the memory limit is in use, even the admin's. That
leaves room for withdrawals and reviews. The limit is `STET_MEMORY`, or else the container's or the
machine's.

When an allowance shrinks, the newest passes usually give way. But **if one agreement narrows a
pass, and another's allowance shrinks before its review, newer live passes keep their words.**

## What's proved, and what's only tested

The numbers are those of the rules in NOTES.md. A word's *printings* are all the places that have it
in a shared passage or a piece of one, through any chain of copies. A *charge* is the words that a
pass counts against one publisher's allowance for one article.

The proofs share these gaps:
- They start from the printings that were found, the store's count of the words in use, and who is
  signed in. They don't show that those are right.
- It's only tested that a pass is chosen and reviewed for the right words and `min_words`, and that
  each route sends the reply that's proved below.
- They assume that the store works as documented, and that it's before the year 10000.

These are proved, for every input:
- **Whose a word is (3).** It's held by all who are credited with it in any printing, or with no
  credit, by all who printed it first, and by nobody else. Each holder's original is as in NOTES.md.
- **What a pass is charged (2, 3).** A new or reviewed pass is charged to the publisher whose article
  it shows, and to each holder of its words. Each charge has exactly the words that are owed, and
  the time that the delay and period run from. That no charge is made twice is only tested.
- **That it's permitted (1, 2, 3).** When it's issued or reviewed, each of those publishers has an
  agreement in force, its delay is over and its period isn't, and the words fit its excerpt length
  and what's left of its allowance. For a pass that follows edits, this and the charges cover every
  word that's shown, kept or added.
- **That it's as long as can be (5, 8),** unless it follows edits. Its words are chosen from one
  printing, and no printing may show more of them in a row. It's refused for its terms only if none
  may show its `min_words`. Another printing may have other spelling, punctuation or signs, such as
  `5$` for `-5%`, since matching ignores those.
- **That it parts no joined words (12),** when it's issued or reviewed. Unless it follows edits, it
  gives up no more of the chosen words than that takes, and it's refused with `splits_number`, or
  ended by a review, only if that leaves under `min_words`. Which words are joined is only tested.
- **What's shown (1, 4).** A reply has an excerpt just when the pass is live and its stored charges
  are within their agreements now. The excerpt's `text` is one unaltered run of its article. Its
  `source`, `url`, `rights_holders` and `until`, and the pass's `status`, are only tested.
- **When it says `reworded` (8).** For a pass that follows edits, it's true just when the words shown
  don't match those asked for, from the first that's kept to the last. So words that are cut from
  either end don't set it, even a "not". For any other pass, it's false. This goes by the pass's
  stored record of the words asked for, and making that record is only tested.
- **The words in a history (1, 4, 9).** A reply has each of the pass's stored entries, in order. A
  `text` is its article's unaltered text at the entry's `span`. For an editor or the admin, it's
  null just when the article is gone. Anyone else gets no words but those on display now. That the
  stored entries say what the pass really showed is only tested.
- **Who changes what (6, 7).** Only a publisher's own account or the admin changes its agreement.
  Only the admin gives an account its `role`, or changes the stock phrases. Nothing edits a stored
  article or publisher.

These aren't proved, but are checked at every save, which is refused if one is broken:
- Each new or reviewed pass is within its terms and allowances. So is each under a changed
  agreement, once the sweep that takes down the others has ended.
- The words in use move by just as much as the live passes' charges, and a live pass is charged to
  its own article for every word.
- After a load or a removal, each live pass on those words has the charges that a new one would. So
  does each near a phrase that's listed or deleted. This uses the same searches as the change did.
- A pass keeps to the words that it was issued for, an ended one stays ended, an article stays until
  its passes have ended, and at most 50,000 passes are live or under review.
- Whether a pass follows edits never changes, and only one that does has a record of the words asked
  for. It begins and ends with words of that record, keeps at least `min_words` of them in order,
  drops or adds at most five at a time, shows at most 1,000, and never wins one back.

The rest is only tested:
- **Reading a text.** Tests check how spelling is evened out, where words begin and end, and where a
  quote or a stock phrase is. They also check that repeats are counted, and that an article which is
  loaded again is known.
- **Finding copies.** The printings that are found are compared with those of a slow search, which
  follows every link and every way of skipping. Tests also check their publishers, times and
  credits, and that a change to the stock phrases reaches every word that it bears on.
- **Choosing among copies (5).** A slow search of all the versions checks that a pass which follows
  edits gets the best one, and is refused or ended only if there's none, or too little is left of
  it. Tests check which source wins a tie, and the reason that's given for a refusal.
- **Reviews (9, 11).** Random histories of loads, removals, passes, agreements, stock phrases and
  time are run against a slow model of the rules, with reviews left half done. The model checks when
  and in which order passes are reviewed, that each `history` says what its pass showed, and that a
  permitted pass loses nothing to a newer one. It also checks which loads get `in_the_future`.
- **Who sees what (10).** Tests sign in and out, and try each role on each route. They check that a
  site or a publisher is sent no words but those on display, and that reading a history changes
  nothing. The compiler also checks that the routes which read save nothing.
- **Races and faults.** Simulations send requests at the same time, and crash the server or its disk
  during a withdrawal. They check that a request waits its 5 s for reviews.
- **Size and speed.** The scripts in test/ run the built server with its longest article, pass and
  history, with 50,000 live passes, and with its memory full. They also time it on templates, common
  phrases and many copies. A template's requests each have 2 s, and a withdrawal has 5 s.

To run the proofs and the tests:

    stet prove --thorough
    stet test --thorough --scripts

One script is too slow for that. It checks that 1,000 passes which follow edits are settled within
5 s of a withdrawal, among 5,500 edited copies. After `stet build`, run:

    DATA=$(mktemp -d) PROGRAM=$PWD/tmp/main PORT=8081 URL=http://127.0.0.1:8081 stet run slow/edited_copies.stet

## Reading the code

- src/state.stet has the stored data and its rules, and src/routes/ has the API.
- src/search.stet finds all the places that share some words. It begins with an example, which leads
  to the modules that it uses. src/ripples.stet finds the words that a stock phrase bears on.
- The spec functions in src/holders.stet, src/demands.stet and src/stretches.stet say whose a word
  is, what it owes and what may be shown.
- src/issuing.stet gives a pass its excerpt. src/excerpts.stet chooses that, or src/edits.stet if
  the pass follows edits, and src/numbers.stet trims it.
- src/changes.stet and src/sweeps.stet take down the passes that a change bears on. They wait in the
  order that src/line.stet gives, until src/reviews.stet reviews them.
