# Permission to Quote the News

An HTTP service for a news aggregator. Publishers grant excerpt lengths, delays and display periods,
and editors load articles. The service finds the passages that articles share, whatever their Arabic
spelling and vowel marks, and works out whose each one is. It issues a display pass for each
permitted excerpt. When an agreement narrows or ends, the pass moves to another permitted copy of
the same words, or is shortened, or ends. NOTES.md has the rules, and the open questions.

## Running it

    stet build
    ADMIN_NAME=admin ADMIN_PASSWORD='a long admin password' tmp/main

It listens on `HOST`:`PORT` (127.0.0.1:8080), and keeps its data in the folder `DATA` (data/).
Articles are held in memory too, where 10,000 of 500 words each take about 200 MB.

Here two papers carry an agency's report, and the one that's being quoted withdraws:

```sh
api() { curl -s -X "$1" "127.0.0.1:8080$2" -H "Authorization: Bearer $token" ${3:+--json "$3"}; echo; }
field() { sed "s/^.*\"$1\":\"\([^\"]*\)\".*/\1/"; }
first_id() { cut -d '"' -f 4; }
token=$(curl -s 127.0.0.1:8080/login --json '{"name":"admin","password":"a long admin password"}' | field token)

api POST /publishers '{"id":"mena","name":"أ ش أ","kind":"agency"}'
api POST /publishers '{"id":"nile","name":"النيل","kind":"paper"}'
api POST /publishers '{"id":"delta","name":"الدلتا","kind":"paper"}'
for id in mena nile delta; do
  api PUT /publishers/$id/agreement \
    '{"excerpt_words":8,"article_words":20,"delay_seconds":0,"display_seconds":86400}'
done

now=$(date -u +%FT%TZ)
article=$(api POST /articles '{"publisher":"nile","title":"المترو","url":"https://nile.example/1",
  "published_at":"'$now'","credits":[{"publisher":"mena"}],
  "text":"أعلنت وزارة النقل اليوم افتتاح المرحلة الأولى من الخط الرابع لمترو الأنفاق."}' | first_id)
api POST /articles '{"publisher":"delta","title":"المترو","url":"https://delta.example/1",
  "published_at":"'$now'",
  "text":"اَعْلَنَتْ وزاره النقل اليوم إفتتاح المرحله الاولي من الخط الرابع لمترو الانفاق"}'

pass=$(api POST /passes '{"article":"'$article'","words":4}' | first_id)
api GET /passes/$pass | field text    # أعلنت وزارة النقل اليوم
api DELETE /publishers/nile/agreement
api GET /passes/$pass | field text    # اَعْلَنَتْ وزاره النقل اليوم
```

## The API

Bodies are JSON, and times are RFC 3339. A `span` is `{start, end}` in words, from 0, without its
end. A failure is `{error, message}`. A list takes `?limit=` and `?from=`, which is the last page's
`next`. A write may carry an `Idempotency-Key`. The admin may use every route.

| Route | Who | What it takes or gives |
|-|-|-|
| `POST /login` | anyone | `name`, `password`. Gives a bearer `token` |
| `POST /logout` | any account | |
| `PUT /me/password` | any account | `old_password`, `new_password`. Gives a new `token` |
| `POST /accounts` | admin | `name`, `password`, `role`: `"editor"`, `"site"` or `{"publisher":ID}` |
| `GET /accounts`, `DELETE /accounts/:id` | admin | Lists them all, or disables one |
| `POST /publishers` | admin | `id`, `name`, `kind`: `"paper"` or `"agency"` |
| `GET /publishers` | editor | |
| `GET /publishers/:id` | editor, that publisher | The publisher and its `agreement` |
| `GET /publishers/:id/passes` | editor, that publisher | The live passes that need its permission |
| `PUT /publishers/:id/agreement` | that publisher | `excerpt_words`, `article_words`, `delay_seconds`, `display_seconds`, and optionally `ends_at` |
| `DELETE /publishers/:id/agreement` | that publisher | Withdraws |
| `POST /articles` | editor | `publisher`, `title`, `url`, `published_at`, `text`, and optionally `credits`: `[{publisher, quote}]`. A credit with no `quote` is for the whole text |
| `GET /articles`, `GET /articles/:id`, `DELETE /articles/:id` | editor | |
| `GET /articles/:id/attribution` | editor | Whose each passage is and why, and its copies |
| `POST /passes` | editor | `article`, and either `quote`, or `words` and optionally `from_word`. With `min_words`, it's that many or none |
| `GET /passes/:id` | editor, site | `status`, `history`, and while it's live the `excerpt`: its `text`, `source`, `url`, `rights_holders` and `until` |
| `GET /passes`, `DELETE /passes/:id` | editor | Lists them, or releases one and frees its words |
| `GET /healthz` | anyone | |

A pass is `live`, `under_review` or `ended`. It can change before its `until`, so a site has to read
it each time that it shows it. A request for a pass that nothing permits gets 409 with
`no_agreement`, `too_early`, `period_over` or `allowance_used`.

## What's proved, and what isn't

Proved, for every input:
- The check that's made whenever an excerpt is shown passes only if each publisher that it's charged
  to has an agreement, its words are within that one's lengths, and now is within the delay, period
  and end date for each publication time that it records. Working out those charges and times, and
  adding up an article's words in use, are only tested.
- Given the articles that print a word, every publisher that's credited with it holds it. With no
  credit, whoever printed it first does. Nobody holds it just by copying. Finding those articles,
  and choosing the original among them, are only tested.
- Given one source's limits, the stretch of words that's chosen meets them all, and no longer one
  does. Working out the limits, and choosing among sources, are only tested.
- An excerpt is cut as one unaltered run of its article's bytes. Where words begin and end is only
  tested.
- The check on who may change an agreement passes just the admin and that publisher's accounts.

Checked at every save, which is refused otherwise: each new or changed pass, and each pass under a
changed agreement, is within its terms and allowances; a pass keeps to the words that it was issued
for; an article is never edited; and only those allowed change an agreement or a role.

Only tested: evening out spelling; finding shared passages, against trying every pair of places;
whole histories of loads, passes, agreements and time, against a slow model of the rules; each
role on each route; requests at the same time; crashes and disk faults during a withdrawal; and the
built server with its longest article and 50,000 live passes.

To read the code, start at src/excerpts.stet, which chooses an excerpt, and src/reviews.stet, which
keeps passes within their agreements. src/state.stet has the stored data and its rules.
