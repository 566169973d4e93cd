// Runs generated histories against a slow model of the rules, which uses none of the service's
// matching, attribution or choosing.
//
// Articles are made of paragraphs of ten numbered words, and no two paragraphs have a word in
// common. So here a word's copies are simply the articles that have its number.
import random
import server/saved_state
import ./articles { Article, Credit }
import ./excerpts
import ./passes { Pass }
import ./permissions
import ./reviews
import ./spans { Span }
import ./state { admin_role, Publisher, State }
import ./terms { Terms }
import ./words

type Who = mena | afp | nile | delta | sinai

fn Who.is_agency(self) -> Bool { self is :mena | :afp }

data Story { id: Text, by: Who, minute: Int, numbers: List<Int>, credit: Who?, credited: Span }
data Deal { excerpt: Int, article: Int, delay: Int, period: Int, end: Int? }
data Shown { pass: Text, story: Text, numbers: List<Int> }
data Model { stories: List<Story> = [], deals: Map<Who, Deal> = Map(), minute: Int = 10 }

// Each holder of a word, with the story that's the holder's original.
fn Model.holders(self, number: Int) -> List<(Who, Story)> {
  having = @stories
    .filter(story => story.numbers.has(number))
    .sorted_by(story => (story.minute, story.id[..]))
  var holders = having.filter_map(story => {
    if story.credit is some(who) and story.credited.has(try story.numbers.find(number)) {
      return who
    }

    if story.by.is_agency() { story.by } else { none }
  })

  if holders.is_empty() {
    holders = having.filter(story => story.minute == having[0].minute).map(story => story.by)
  }

  Set.of(holders)
    .keys()
    .map(who => (who, having.first_where(story => story.by == who) else having[0]))
}

fn Model.is_open(self, who: Who, published: Int) -> Bool {
  deal = @deals.get(who) else return false
  deal.delay <= @minute - published < deal.delay + deal.period
    and not (deal.end is some(end) and end <= @minute)
}

// Whether all of these may be on display together.
fn Model.is_lawful(self, all_shown: [Shown]) -> Bool {
  var in_use = Map<(Text, Who), Int>()
  for shown in all_shown {
    story = @stories.first_where(each => each.id == shown.story) else return false
    if not @is_open(story.by, story.minute) { return false }
    var own = Map<(Text, Who), Int>()
    for number in shown.numbers {
      own.increment((story.id, story.by))
      for (who, original) in @holders(number) {
        if who == story.by { continue }
        if not @is_open(who, original.minute) { return false }
        for id in Set.of([story.id, original.id]) { own.increment((id, who)) }
      }
    }

    for (id, who), count in own {
      in_use.get_or_insert((id, who), 0) += count
      deal = @deals.get(who) else return false
      if count > deal.excerpt or (in_use.get((id, who)) else 0) > deal.article { return false }
    }
  }

  true
}

// Whether any story could show `size` of these words in a row, beside the others.
fn Model.could_show(self, wanted: [Int], size: Int, others: [Shown]) -> Bool {
  for from in 0..=wanted.size - size {
    numbers = copy wanted[from..from + size]
    for story in @stories {
      if has_run(story.numbers, numbers)
          and @is_lawful(others + [Shown { pass: "", story: story.id, numbers }]) {
        return true
      }
    }
  }

  false
}

fn has_run(numbers: [Int], run: [Int]) -> Bool {
  at = numbers.find(run[0]) else return false
  numbers[at..].first_items(run.size) == run
}

// Each publisher spells a word in its own way.
fn spelled(numbers: [Int], by: Who) -> Text {
  stem = ["أمة", "امه", "أُمَّة", "إمـة", "امة"][Int(by)]
  numbers.map(number => "{stem}{number}").join(" ")
}

fn time(minute: Int) -> Moment { Moment.from_seconds(minute * 60) }

type World { model: Model = Model {}, state: State = State {}, next_id: Int = 100 }

fn World.new_id(edit self) -> Text {
  @next_id += 1
  "{@next_id}"
}

// What the service has on display, which has to be in its source's spelling.
fn World.shown(self) -> List<Shown> {
  var found = List<Shown>()
  for row in @state.passes.all() {
    excerpt = permissions.on_display(@state, row.value(), time(@model.minute)) else continue
    story = @model.stories.first_where(each => each.id == excerpt.article) else panic("no source")
    numbers = copy story.numbers[excerpt.span.start..excerpt.span.end]
    expect @state.with_article(story.id, article => article.quote(excerpt.span))
      == spelled(numbers, story.by)
    found.push(Shown { pass: row.key(), story: story.id, numbers })
  }

  found
}

fn World.grant(edit self, who: Who, deal: Deal?) {
  if deal is some(new) { @model.deals[who] = new } else { _ = @model.deals.swap_remove(who) }
  agreed = deal.map(new => Terms {
    excerpt_words: new.excerpt,
    article_words: new.article,
    delay_seconds: new.delay * 60,
    display_seconds: new.period * 60,
    ends_at: new.end.map(minute => time(minute)),
  })

  reviews.set_agreement(edit @state, who.name, agreed, time(@model.minute))
}

fn World.load(edit self, story: Story) {
  text = spelled(story.numbers, story.by)
  var credits = List<Credit>()
  if story.credit is some(who) {
    credits.push(Credit { publisher: who.name, span: story.credited })
  }

  article = Article {
    publisher: story.by.name,
    title: "",
    url: story.id,
    published_at: time(story.minute),
    text,
    words: words.split(text),
    credits,
  }

  @model.stories.push(story)
  reviews.add_article(edit @state, story.id, article, time(@model.minute))
}

fn World.ask(edit self, story: Story, wanted: Span) {
  now = time(@model.minute)
  chosen = excerpts.choose(@state, story.id, wanted, now)
  size = chosen?.span.size() else 0
  expect not @model.could_show(story.numbers[wanted.start..wanted.end], size + 1, @shown())
  if chosen is some(excerpt) {
    id = @new_id()
    @state.passes.insert(id, Pass.issue(excerpt, 1, now))
    expect @shown().any(
      shown => shown.pass == id and has_run(story.numbers[wanted.start..wanted.end], shown.numbers)
    )
  }
}

fn World.take_random_step(edit self, edit rng: random.Rng) {
  who = Who.all[rng.below(Who.all.size)]
  story = rng.choice(@model.stories).map(chosen => copy chosen)
  match rng.below(20) {
    0..=5 => {
      var paragraphs: List<Int> = [0, 1, 2, 3]
      if rng.below(3) == 0 { rng.shuffle(edit paragraphs) }
      from = rng.below(3)
      numbers =
        paragraphs[from..from + 1 + rng.below(2)].flat_map(n => List.filled_by(10, i => n * 10 + i))
      credit: Who? = if rng.below(3) == 0 { Who.all[rng.below(3)] } else { none }
      credited = Span { start: rng.below(2) * 4, end: numbers.size - rng.below(2) * 3 }
      id = @new_id()
      @load(Story { id, by: who, minute: @model.minute - rng.below(5), numbers, credit, credited })
    }
    6..=12 => if story is some(source) {
      start = rng.below(source.numbers.size)
      @ask(source, Span { start, end: min(start + 1 + rng.below(12), source.numbers.size) })
    }
    13..=15 => {
      end: Int? = if rng.below(4) == 0 { @model.minute + rng.below(6) } else { none }
      @grant(who, Deal {
        excerpt: 1 + rng.below(12),
        article: 1 + rng.below(25),
        delay: rng.below(3),
        period: 3 + rng.below(20),
        end,
      })
    }
    16 => @grant(who, none)
    17 => if story is some(removed) {
      @model.stories.retain(each => each.id != removed.id)
      reviews.remove_article(edit @state, removed.id, time(@model.minute))
    }
    else => @model.minute += 1 + rng.below(3)
  }

  // This is what the background job does.
  now = time(@model.minute)
  for id in @state.passes.all_by(it => it.due.index).through(now).keys() {
    reviews.review(edit @state, id, now)
  }
}

test "what's on display is always lawful, and as much as could be" (seed: u32) {
  var world = World {}, rng = random.new(seed)
  for who in Who.all {
    world.state.publishers.insert(who.name, Publisher {
      name: who.name,
      kind: if who.is_agency() { :agency } else { :paper },
    })

    world.grant(who, Deal { excerpt: 10, article: 20, delay: 0, period: 15, end: none })
  }

  for _ in 0..40 {
    (earlier, earlier_state) = (world.shown(), copy world.state)
    world.take_random_step(edit rng)
    later = world.shown()
    expect world.model.is_lawful(later)
    if world.model.is_lawful(earlier) { expect later.first_items(earlier.size) == earlier }

    for was in earlier {
      kept = later.first_where(shown => shown.pass == was.pass)?.numbers else []
      expect kept.is_empty() or has_run(was.numbers, kept)
      if world.state.articles.has(was.story) {
        expect not world.model.could_show(
          was.numbers,
          kept.size + 1,
          later.filter(shown => shown.pass != was.pass),
        )
      }
    }

    var tx = saved_state.fake_tx("admin", time(world.model.minute), admin_role)
    saved_state.run_rules(earlier_state, world.state, edit tx)
    expect tx.broken_rule is none
  }
}
