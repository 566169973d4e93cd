// The stored data, and the rules that every change to it has to pass.
import json { Json }
import server/saved_state { Tx }
import server/store
import ./access
import ./articles { Article }
import ./audit
import ./copies
import ./passages
import ./passes { Allowance, Charge, Pass }
import ./permissions
import ./ripples
import ./spans { Span }
import ./stock
import ./sweeps { Sweep, SweepIndexes }
import ./terms { Terms }
import ./words { Word }

// The library's role for the aggregator's admin.
pub const admin_role = 1

const id_characters = ascii_set_where(c => c is 'a'..='z' | '0'..='9' | '-')

pub type PublisherId = Text
  where 1 <= it.size <= 64 and it.bytes.all(c => id_characters.has(c)),
    "must be 1 to 64 of a-z, 0-9 and -"

pub type Name = Text where 1 <= it.size <= 1_000
pub type Kind = paper | agency
pub data Publisher { name: Name, kind: Kind }

// What an account other than the admin's is for. A `site` displays excerpts, and a `publisher`
// account speaks for the publisher with that id.
pub type Role = editor | site | publisher(Text)
pub Role is Json

pub data ArticleIndexes {
  url: store.Index<Text>,
  address: store.Index<Text>,  // not unique, since older versions took other spellings of a url
  printed: store.Index<(Text, Moment)>,  // by publisher and time
  seed: store.Index<u64>,
}

pub ArticleIndexes is store.Indexes<Text, Article> {
  fn add_keys(edit self, _id: Text, article: Article) {
    @url.add_unique(article.url)
    @address.add(article.address())
    @printed.add((article.publisher, article.published_at))
    for key in passages.seeds(article.words) { @seed.add(key) }
  }
}

pub data PassIndexes {
  in_use: store.Index<Allowance>,  // live passes, with the words that they're charged
  publisher: store.Index<Text>,    // live passes, by each publisher whose agreement they rely on
  source: store.Index<Text>,       // passes that haven't ended, by article
  until: store.Index<Moment>,
  taken_down: store.Index<Moment>,
  set_aside: store.Index<Moment>,    // those of `taken_down` that are set aside
  reserved: store.Index<Allowance>,  // the same, with the words that they had
  due: store.Due,                    // for a review
}

pub PassIndexes is store.Indexes<Text, Pass> {
  fn add_keys(edit self, _id: Text, pass: Pass) {
    if pass.place() is some((article, _)) { @source.add(article) }
    match pass.status {
      :live(excerpt) => {
        for charge in excerpt.charges { @in_use.add_amount(charge.allowance(), charge.words) }
        for publisher in excerpt.publishers() { @publisher.add(publisher) }
        @until.add(excerpt.until)
        @due.add(excerpt.until)
      }
      :under_review(review) => {
        @taken_down.add(review.since)
        if review.is_set_aside() {
          @set_aside.add(review.since)
          for charge in review.charges { @reserved.add_amount(charge.allowance(), charge.words) }
        }

        @due.add(review.next_turn else review.since)
      }
      :ended => {}
    }
  }
}

pub type State {
  pub roles: store.Table<Text, Role> = store.Table(),  // by account
  pub publishers: store.Table<Text, Publisher> = store.Table(),
  pub agreements: store.Table<Text, Terms> = store.Table(),  // by publisher
  pub articles: store.Table<Text, Article, store.InMemory, ArticleIndexes> = store.Table(),
  pub passes: store.Table<Text, Pass, store.InMemory, PassIndexes> = store.Table(),
  // by publisher
  pub sweeps: store.Table<Text, Sweep, store.InMemory, SweepIndexes> = store.Table(),
  pub stock_phrases: stock.Listed = store.Table(),
  pub attribution_version: Int = 0,  // of the rules that the live passes were attributed by
  pub line_moved_at: Moment = Moment.epoch(),  // Only line.stet reads or sets this.
}

pub State is store.Tables

// Looks at an article that's known to be stored, without copying it.
pub fn State.with_article<R: Owned>(self, id: Str, look: fn(Article) -> R) -> R {
  @articles.read(id, article => look(article)) else panic("the article is stored")
}

// An article that was loaded twice would have two allowances.
pub fn State.has_loaded(self, article: Article) -> Bool {
  @articles.count_by(it => it.address, article.address()) > 0
    or @articles
      .all_with_key(it => it.printed, (article.publisher, article.published_at))
      .keys()
      .any(id => @with_article(id, other => other.has_words_of(article)))
}

pub const database = saved_state.Database<State>.new()

pub State is saved_state.Stored {
  keeps_members = true

  fn rules(before: State, after: State, edit tx: Tx) {
    // A new table won't compile until it's listed here.
    State {
      roles,
      publishers,
      agreements,
      articles,
      passes,
      sweeps,
      stock_phrases,
      attribution_version: _,
      line_moved_at: _,
    } = after

    by_admin = roles.all_changes(before.roles, (_, _, _) => tx.role >= admin_role)
    kept_by_admin = tx.keeps_rule("only the admin gives roles", by_admin)
    proved require kept_by_admin

    listed_by_admin =
      stock_phrases.all_changes(before.stock_phrases, (_, _, _) => tx.role >= admin_role)
    kept_listed_by_admin =
      tx.keeps_rule("only the admin changes the stock phrases", listed_by_admin)
    proved require kept_listed_by_admin

    by_own = agreements.all_changes(before.agreements, (id, _, _) => {
      access.may(before, tx.user_id, tx.role, :set_agreement(id))
    })

    kept_by_own = tx.keeps_rule("only its publisher or the admin changes an agreement", by_own)
    proved require kept_by_own

    // Who holds a word depends on which publishers are agencies.
    are_fixed = publishers.all_old_rows(before.publishers, _ => false)
    kept_are_fixed = tx.keeps_rule("a publisher is never edited or removed", are_fixed)
    proved require kept_are_fixed

    are_unedited =
      articles.all_changes(before.articles, (_, was, now) => was is none or now is none)
    kept_are_unedited = tx.keeps_rule("a stored article is never edited", are_unedited)
    proved require kept_are_unedited

    have_sources = articles.all_changes(before.articles, (id, _, now) => {
      now is not none or passes.count_by(it => it.source, id) == 0
    })

    tx.guard_rule("an article stays until its passes have ended", have_sources)

    // Where a publisher's sweep is under way, its passes are tested when that ends.
    are_permitted = passes.all_changes(before.passes, (_, was, now) => {
      after.permits(now, tx.now, is_kept: charges_of(was) == charges_of(now))
    })
      and agreements.all_changes(before.agreements, (id, _, _) => after.permits_all(id, tx.now))
      and sweeps.all_changes(before.sweeps, (id, _, _) => after.permits_all(id, tx.now))

    tx.guard_rule("a live pass is within its agreements", are_permitted)

    pay_carriers =
      passes.all_changes(before.passes, (_, _, now) => audit.charges_carrier(after, now))
    tx.guard_rule("every word of a live pass counts against its own article", pay_carriers)

    adds_up = audit.use_adds_up(before, after)
    tx.guard_rule("the words in use are the sum of the live passes' charges", adds_up)

    are_attributed = articles.all_changes(before.articles, (id, was, now) => match (was, now) {
      (none, _) => audit.are_attributed(after, copies.shared_with(after, id))
      (_, none) => audit.are_attributed(after, copies.shared_with(before, id))
      else => true  // An edit is refused above.
    })

    follow_the_list = stock_phrases.all_changes(before.stock_phrases, (_, was, now) => {
      (was is none
          or was is some(deleted) and audit.are_attributed(after, ripples.near(before, deleted)))
        and (now is none
          or now is some(added) and audit.are_attributed(after, ripples.near(after, added)))
    })

    tx.guard_rule(
      "a live pass is charged to those who now hold its words",
      are_attributed and follow_the_list,
    )

    only_narrow = passes.all_changes(before.passes, (_, was, now) => {
      later = now else return false
      if not audit.shows_a_version(after, later) { return false }
      earlier = was else return true
      after.keeps_to_its_words(earlier, later)
    })

    tx.guard_rule("a pass shows only words that it was issued for", only_narrow)

    // New passes wait while one withdrawal's are reviewed, and that may be all of them.
    tx.guard_rule(
      "at most 50,000 passes are open",
      passes.all_by(it => it.source).count() <= 50_000,
      message: "There are too many live passes. Release some first.",
    )
  }
}

fn charges_of(pass: Pass?) -> List<Charge> {
  some(:live(excerpt)) = pass?.status else return []
  excerpt.charges
}

// Only a pass that keeps the charges that it had may wait for a sweep.
fn State.permits(self, pass: Pass?, now: Moment, is_kept: Bool) -> Bool {
  charges_of(pass).all(charge => {
    permissions.is_covered(self, charge, now) or (is_kept and @sweeps.has(charge.publisher))
  })
}

fn State.permits_all(self, publisher: Str, now: Moment) -> Bool {
  if @sweeps.has(publisher) { return true }
  for row in @passes.all_with_key(it => it.publisher, publisher) {
    if not @permits(row.value(), now, is_kept: true) { return false }
  }

  true
}

fn State.keeps_to_its_words(self, earlier: Pass, later: Pass) -> Bool {
  if later.follow_edits != earlier.follow_edits { return false }
  (article, span) = later.place() else return true
  (earlier_article, earlier_span) = earlier.place() else return false
  if later.wording() is some(own) and earlier.wording() is some(had) {
    return own.asked == had.asked and audit.wins_nothing_back(had, own)
  }

  if (article, span) == (earlier_article, earlier_span) { return true }
  not words.find_all(@words_at(earlier_article, earlier_span), @words_at(article, span)).is_empty()
}

fn State.words_at(self, id: Str, span: Span) -> List<Word> {
  @with_article(id, article => copy article.words[span.start..span.end])
}
