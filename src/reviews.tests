import tasks
import server/scenarios { Reply, kill, set_disk_fault, start, wait }
import ./scenes {
  Newsroom, article_at, by_mena, flash, granted, granting, last_event, metro, newsroom, report,
  respelled, usual_terms, with_server,
}
import ./terms { Terms }

with scenarios

// Both papers carry the agency's report. Returns nile's copy.
fn Newsroom.syndicate(self) -> Text {
  for publisher in ["mena", "nile", "delta"] { @grant(publisher, granting(30)) }
  _ = @load("delta", respelled, 5m)
  @load("nile", report, 10m, by_mena)
}

test "when a paper withdraws, the same words come from another, in that one's spelling" {
  with_server(() => {
    desk = newsroom()
    pass = desk.ask(desk.syndicate(), 4)
    expect pass.text_at("excerpt.text") == "أعلنت وزارة النقل اليوم"

    desk.withdraw("nile")
    replaced = desk.latest(pass)
    expect replaced.text_at("excerpt.text") == "اَعْلَنَتْ وزاره النقل اليومَ"
    expect replaced.text_at("excerpt.source.id") == "delta"
    expect last_event(replaced) == "replaced: agreement_changed"
  })
}

// The url, the source's name, the other holders and the end of a pass's excerpt.
fn provenance(pass: Reply) -> List<Text> {
  [
    pass.text_at("excerpt.url"),
    pass.text_at("excerpt.source.name"),
    pass.json_at("excerpt.rights_holders"),
    pass.text_at("excerpt.until"),
  ]
}

test "a pass that moves to another paper takes its url and name, and ends if that's removed" {
  with_server(() => {
    desk = granted(["mena", "nile", "delta"])
    (nile_url, delta_url) = ("https://nile.example/a", "https://delta.example/b")
    printed_at = Clock.now() - 10m
    nile = desk.editor.post("/articles", article_at(nile_url, "nile", flash, printed_at, by_mena))
    delta = desk.editor.post("/articles", article_at(delta_url, "delta", flash, printed_at + 5m))
    (holders, until) = (`[{"id":"mena","name":"أ ش أ"}]`, "{printed_at + 24h}")
    pass = desk.ask(nile.text_at("id"), 4)
    expect provenance(pass) == [nile_url, "النيل", holders, until]

    desk.withdraw("nile")
    expect provenance(desk.latest(pass)) == [delta_url, "الدلتا", holders, until]

    desk.grant("nile", usual_terms)
    expect desk.editor.delete("/articles/{delta.text_at("id")}").status() == 204
    expect desk.latest(pass).text_at("status") == "ended"
    expect last_event(desk.latest(pass)) == "ended: article_removed"
  })
}

test "of two papers that printed a report at the same moment, either can end the other's pass" {
  with_server(() => {
    desk = granted(["mena", "nile", "delta"])
    printed_at = Clock.now() - 10m
    articles = ["nile", "delta"].map(paper => {
      body = article_at("https://{paper}.example/1", paper, flash, printed_at)
      desk.editor.post("/articles", body).text_at("id")
    })

    pass = desk.ask(articles[0], 4)
    expect pass.json_at("excerpt.rights_holders") == `[{"id":"delta","name":"الدلتا"}]`

    desk.withdraw("delta")
    expect last_event(desk.latest(pass)) == "ended: agreement_changed"
    refused = desk.ask(articles[0], 4)
    expect refused.status() == 409 and refused.text_at("error") == "no_agreement"
  })
}

test "when the agency withdraws, no paper's copy will do, and the pass ends for good" {
  with_server(() => {
    desk = newsroom()
    pass = desk.ask(desk.syndicate(), 4)
    desk.withdraw("mena")
    desk.grant("mena", granting(30))
    ended = desk.latest(pass)
    expect ended.text_at("status") == "ended" and ended.json_at("excerpt") == "null"
    expect last_event(ended) == "ended: agreement_changed"
  })
}

test "when an allowance shrinks, the newest passes give way" {
  with_server(() => {
    desk = newsroom()
    article = desk.syndicate()
    passes = [10, 10, 10].map(words => desk.ask(article, words))
    desk.grant("mena", granting(13))
    expect passes.map(pass => last_event(desk.latest(pass)))
      == ["issued: requested", "shortened: agreement_changed", "ended: agreement_changed"]
    expect desk.latest(passes[1]).text_at("excerpt.text") == "أعلنت وزارة النقل"
  })
}

test "a pass ends rather than fall below its min_words" {
  with_server(() => {
    desk = newsroom()
    pass = desk.ask(desk.syndicate(), 10, min_words: 8)
    desk.grant("mena", granting(8))
    expect desk.latest(pass).int_at("excerpt.words") == 8
    desk.grant("mena", granting(7))
    expect desk.latest(pass).text_at("status") == "ended"
  })
}

test "a pass outlives one paper's period, but not the agency's end date, even across a restart" {
  with_server(() => {
    desk = newsroom()
    pass = desk.ask(desk.syndicate(), 4)
    desk.grant("nile", Terms { ..granting(30), display_seconds: 3_600 })
    end = Clock.now() + 3h
    desk.grant("mena", Terms { ..granting(30), ends_at: end })
    wait(49m)
    expect desk.latest(pass).text_at("excerpt.source.id") == "nile"
    wait(2m)
    expect last_event(desk.latest(pass)) == "replaced: time_ran_out"
    expect desk.latest(pass).text_at("excerpt.until") == "{end}"

    kill()
    wait(3h)
    start([])
    expect desk.latest(pass).json_at("excerpt") == "null"
    wait(1s)
    expect last_event(desk.latest(pass)) == "ended: time_ran_out"
  })
}

test "a longer period keeps a pass going" {
  with_server(() => {
    desk = newsroom()
    desk.grant("nile", Terms { ..granting(30), display_seconds: 3_600 })
    pass = desk.ask(desk.load("nile", report, 10m), 4)
    desk.grant("nile", granting(30))
    wait(2h)
    expect desk.latest(pass).text_at("status") == "live"
  })
}

test "a new pass can't take the words of one that's being shortened" {
  with_server(() => {
    desk = newsroom()
    article = desk.syndicate()
    pass = desk.ask(article, 20)
    _ = simulate(only: [], () => tasks.map_index(3, i => {
      if i == 0 { desk.grant("mena", granting(8)) } else { _ = desk.ask(article, 5) }
    }))

    expect desk.latest(pass).int_at("excerpt.words") == 8
  })
}

test "whatever fails, a withdrawal that was acknowledged holds, and the pass is replaced" {
  with_server(() => {
    desk = newsroom()
    pass = desk.ask(desk.syndicate(), 4)
    reply = simulate(() => desk.admin.delete("/publishers/nile/agreement"))
    wait(2m)
    is_withdrawn = desk.editor.get("/publishers/nile").json_at("agreement") == "null"
    if reply.end is :status(200) { expect is_withdrawn }
    expect desk.latest(pass).text_at("excerpt.source.id")
      == if is_withdrawn { "delta" } else { "nile" }
  })
}

test "a credit that's loaded later puts live passes under the agency's terms" {
  with_server(() => {
    desk = newsroom()
    desk.grant("nile", granting(50))
    desk.grant("mena", granting(6))
    article = desk.load("nile", "{report} وعلق خبير على الخطة", 10m)
    (agency_words, own_words) = (desk.ask(article, 15), desk.ask(article, 4, from_word: 20))

    _ = desk.load("delta", respelled, 5m)
    expect last_event(desk.latest(agency_words)) == "issued: requested"

    _ = desk.load("mena", report, 15m)
    expect desk.latest(agency_words).int_at("excerpt.words") == 6
    expect last_event(desk.latest(agency_words)) == "shortened: article_loaded"
    expect last_event(desk.latest(own_words)) == "issued: requested"
  })
}

test "an earlier printing by a paper with no agreement ends the pass" {
  with_server(() => {
    desk = newsroom()
    desk.grant("nile", granting(50))
    pass = desk.ask(desk.load("nile", report, 10m), 5)
    _ = desk.load("delta", respelled, 11m)
    expect last_event(desk.latest(pass)) == "ended: article_loaded"
  })
}

test "passes that one change has no time for are reviewed in the background" {
  with_server(() => {
    desk = newsroom()
    desk.grant("nile", granting(100))
    article = desk.load("nile", report, 10m)
    passes = List.filled_by(max_reviews_in_a_change + 3, _ => desk.ask(article, 1))
    desk.grant("mena", granting(max_reviews_in_a_change + 2))
    _ = desk.load("mena", report, 15m)
    wait(1s)
    expect passes.last_items(3).map(pass => desk.latest(pass).text_at("status"))
      == ["live", "live", "ended"]
  })
}

test "removing an article ends its passes, and takes its credit off the copies" {
  with_server(() => {
    desk = newsroom()
    for publisher in ["mena", "nile", "delta"] { desk.grant(publisher, granting(30)) }
    (nile, delta) = (desk.load("nile", report, 5m, by_mena), desk.load("delta", respelled, 10m))
    (own, other) = (desk.ask(nile, 5), desk.ask(delta, 5))
    expect other.int_at("excerpt.rights_holders.size") == 1

    expect desk.editor.delete("/articles/{nile}").status() == 204
    expect desk.editor.delete("/articles/{nile}").status() == 404
    expect last_event(desk.latest(own)) == "ended: article_removed"
    expect desk.latest(other).int_at("excerpt.rights_holders.size") == 0
  })
}

test "of passes that run out together, the oldest is replaced first" {
  with_server(() => {
    desk = newsroom()
    article = desk.syndicate()
    desk.grant("nile", Terms { ..granting(30), display_seconds: 3_600 })
    passes = [6, 6].map(words => desk.ask(article, words))
    desk.grant("delta", granting(8))
    wait(1h)
    expect passes.map(pass => desk.latest(pass).int_at("excerpt.words")) == [6, 2]
  })
}

test "a pass that has run out doesn't keep its words from another's replacement" {
  with_server(() => {
    desk = newsroom()
    desk.grant("nile", granting(10))

    // The paper's first version runs out just as the agency's paragraph in its second does.
    first = desk.load("nile", report, 40m)
    second = desk.load(
      "nile",
      "{report} وأضافت الوكالة تفاصيل أخرى كثيرة",
      30m,
      `[{"publisher":"mena","quote":"وأضافت الوكالة تفاصيل أخرى كثيرة"}]`,
    )
    desk.grant("nile", Terms { ..granting(10), display_seconds: 3_600 })
    desk.grant("mena", Terms { ..granting(10), display_seconds: 3_000 })
    older = desk.ask(first, 10)
    expect desk.ask(second, 5, from_word: 20).int_at("excerpt.words") == 5

    wait(21m)
    expect desk.latest(older).text_at("excerpt.article") == second
    expect desk.latest(older).int_at("excerpt.words") == 10
  })
}

test "after a restart, a new pass can't take the words that an older one is waiting for" {
  with_server(() => {
    desk = newsroom()
    article = desk.syndicate()
    desk.grant("delta", granting(8))
    desk.grant("nile", Terms { ..granting(30), display_seconds: 3_600 })
    pass = desk.ask(article, 8)
    kill()
    wait(1h)

    _ = simulate(only: [], () => {
      start([])
      desk.ask(article, 5)
    })

    expect desk.latest(pass).int_at("excerpt.words") == 8
  })
}

test "the server starts on a full disk, even with reviews due" {
  with_server(() => {
    desk = newsroom()
    pass = desk.ask(desk.syndicate(), 4)
    set_disk_fault(:full)
    kill()
    wait(48h)
    start([])
    expect desk.latest(pass).json_at("excerpt") == "null"
  })
}

test "a withdrawal that's too large for one change is finished after a crash, oldest first" {
  set_time_limit(120s)
  with_server(() => {
    desk = newsroom()
    article = desk.syndicate()
    for publisher in ["mena", "nile"] { desk.grant(publisher, granting(1_000)) }
    passes = List.filled_by(sweeps.batch_size / 3 + 50, _ => desk.ask(article, 1))

    // The disk takes the withdrawal, and the server is killed before it takes the next batch.
    set_disk_fault(:slow(1s))
    _ = desk.admin.with_timeout(1.5s).delete("/publishers/nile/agreement")
    expect desk.latest(passes[0]).text_at("status") == "under_review"
    kill()
    set_disk_fault(:ok)
    start([])
    wait(5s)
    expect passes.map(pass => desk.latest(pass).text_at("status") == "live")
      == List.filled_by(passes.size, i => i < 30)
  })
}

test "a paper that keeps sending the agreement that it has holds up nobody's passes" {
  set_time_limit(120s)
  with_server(() => {
    desk = newsroom()
    agreed = Terms { ..granting(5_000), excerpt_words: 40 }
    for paper in ["nile", "delta"] { desk.grant(paper, agreed) }
    nile = desk.load("nile", report, 1m)
    for _ in 0..1_000 { expect desk.ask(nile, 5).status() == 201 }
    delta = desk.load("delta", "فاز الأهلي على الزمالك بهدفين في نهائي كأس مصر أمس", 1m)

    set_disk_fault(:slow(10ms))
    _ = tasks.map_index(4, connection => {
      for _ in 0..50 {
        if connection < 3 {
          desk.grant("nile", agreed)
        } else {
          expect desk.ask(delta, 10).status() == 201
        }
      }
    })
  })
}

// Nile's passes are too many for one batch, so each change of its agreement holds up new ones.
// Returns an article of delta's that has nothing to do with them.
fn Newsroom.crowd_nile(self) -> Text {
  for paper in ["nile", "delta"] { @grant(paper, granting(5_000)) }
  nile = @load("nile", report, 1m)
  for _ in 0..=sweeps.batch_size / 2 { expect @ask(nile, 1).status() == 201 }
  @load("delta", "فاز الأهلي على الزمالك بهدفين في نهائي كأس مصر أمس", 1m)
}

test "a request that meets a review as it's being saved waits for it" {
  set_time_limit(120s)
  with_server(() => {
    desk = newsroom()
    article = desk.crowd_nile()
    set_disk_fault(:slow(100ms))
    _ = tasks.map_index(2, i => if i == 0 {
      desk.grant("nile", granting(4_000))
    } else {
      _ = tasks.sleep(50ms)
      keyed = Newsroom { ..desk, editor: desk.editor.with_header("idempotency-key", "k") }
      pass = keyed.ask(article, 10)
      expect pass.status() == 201 and keyed.ask(article, 10).text_at("id") == pass.text_at("id")
    })
  })
}

test "whatever begins reviews, and whenever, a request waits for them" {
  set_time_limit(120s)
  with_server(() => {
    desk = newsroom()
    article = desk.crowd_nile()
    var version = ""
    for cause in 0..5 {
      if cause == 4 {
        desk.grant("nile", Terms { ..granting(5_000), ends_at: Clock.now() + 300ms })
      }

      set_disk_fault(:slow(50ms))
      _ = tasks.map_index(20, i => if i == 0 {
        _ = tasks.sleep(100ms)
        match cause {
          0 => desk.grant("nile", granting(4_000))
          1 => for n in 0..40 { desk.grant("nile", granting(3_000 + n)) }
          2 => _ = desk.load("nile", respelled, 2m)
          3 => expect desk.editor.delete("/articles/{version}").status() == 204
          else => {}  // Nile's agreement runs out.
        }
      } else {
        _ = tasks.sleep(20ms * (i - 1))
        expect desk.ask(article, 10).status() == 201
      })

      set_disk_fault(:ok)
      wait(1m)
      version = desk.editor.get("/articles").text_at("articles.0.id")
    }
  })
}

test "a request is refused for reviews that outlast its 5 s" {
  set_time_limit(120s)
  with_server(() => {
    desk = newsroom()
    article = desk.crowd_nile()
    set_disk_fault(:slow(2s))
    _ = tasks.map_index(4, i => if i == 0 {
      desk.withdraw("nile")
    } else {
      _ = tasks.sleep(900ms * i)
      sent_at = Clock.monotonic()
      reply = desk.ask(article, 10)
      expect reply.status() == 503 and reply.text_at("error") == "reviewing"
      expect 5s <= Clock.monotonic() - sent_at < 8s  // The last try may wait for the disk.
    })
  })
}

// Nile's copy of the agency's report, and a pass for its first ten words.
fn Newsroom.quote_metro(self) -> (Text, Reply) {
  for publisher in ["mena", "nile"] { @grant(publisher, usual_terms) }
  article = @load("nile", metro, 1m, by_mena)
  (article, @ask(article, 10))
}

// The agency's own report, which always has the same url.
fn Newsroom.send_metro(self, published_at: Moment) -> Reply {
  @editor.post("/articles", article_at("https://mena.example/metro", "mena", metro, published_at))
}

test "a report that's dated in the future is refused if a pass is on its words" {
  with_server(() => {
    desk = newsroom()
    (article, pass) = desk.quote_metro()
    refused = desk.send_metro(Clock.now() + 2h)
    expect refused.status() == 409 and refused.text_at("error") == "in_the_future"
    listed = desk.editor.get("/articles")
    expect listed.int_at("articles.size") == 1 and listed.text_at("articles.0.id") == article
    expect desk.latest(pass).text_at("status") == "live"
    expect desk.latest(pass).int_at("history.size") == 1

    expect desk.send_metro(Clock.now() - 10m).status() == 201
    expect desk.latest(pass).int_at("excerpt.words") == 10
  })
}

test "a report that's dated in the future is loaded if no pass is on it, and is under embargo" {
  with_server(() => {
    desk = newsroom()
    (article, pass) = desk.quote_metro()
    expect desk.editor.delete("/passes/{pass.text_at("id")}").status() == 204
    expect desk.send_metro(Clock.now() + 2h).status() == 201
    refused = desk.ask(article, 10)
    expect refused.status() == 409 and refused.text_at("error") == "too_early"
  })
}
