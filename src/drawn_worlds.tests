// Draws histories, and runs them on the service and the slow model together.
//
// Articles are cut from one report of numbered words, and then edited. So they overlap by any
// number of words, and some are copies of each other only through a third.
import random
import ./model { Deal, Story, Who }
import ./samples { counting }
import ./spans { Span }
import ./worlds { World, new_world }

// At least one word of the first `size`, and at most `longest`.
fn random_span(edit rng: random.Rng, size: Int, longest: Int) -> Span {
  start = rng.below(size)
  Span { start, end: min(start + 1 + rng.below(longest), size) }
}

// Whole paragraphs of the report's 40 words, perhaps in another order.
fn random_paragraphs(edit rng: random.Rng) -> List<Int> {
  var paragraphs: List<Int> = [0, 1, 2, 3]
  if rng.below(3) == 0 { rng.shuffle(edit paragraphs) }
  from = rng.below(3)
  paragraphs[from..from + 1 + rng.below(2)].flat_map(n => counting(n * 10, n * 10 + 10))
}

// The report, cut anywhere, and perhaps with words changed, added or dropped.
fn random_cut(edit rng: random.Rng) -> List<Int> {
  start = rng.below(28)
  var numbers = counting(start, min(start + 8 + rng.below(33), 40))
  for _ in 0..[1, 1, 3, 5][rng.below(4)] {
    at = rng.below(numbers.size)
    size = [1, 1, 1, 2, 5, 6][rng.below(6)]
    match rng.below(6) {
      0 => numbers[at] = 50 + rng.below(2)
      1 => for _ in 0..size { numbers.insert(at, 50) }
      2 => if numbers.size - size >= 7 { numbers.remove_range(at, min(at + size, numbers.size)) }
      else => {}
    }
  }

  numbers
}

fn random_text(edit rng: random.Rng) -> List<Int> {
  numbers = if rng.below(4) == 0 { random_paragraphs(edit rng) } else { random_cut(edit rng) }

  // Some print a part again, as a headline or a pull quote does.
  if rng.below(5) > 0 { return numbers }
  from = rng.below(max(numbers.size - 9, 1))
  numbers + numbers[from..].first_items(9 + rng.below(6))
}

fn random_credit(edit rng: random.Rng, size: Int) -> (Who, Span) {
  span = if rng.below(3) == 0 {
    Span { start: 0, end: size }
  } else {
    random_span(edit rng, size, 20)
  }

  (Who.all[rng.below(3)], span)
}

fn random_deal(edit rng: random.Rng, minute: Int) -> Deal {
  end: Int? = if rng.below(4) == 0 { minute + rng.below(6) } else { none }
  Deal {
    excerpt: 1 + rng.below(12),
    article: 1 + rng.below(25),
    delay: rng.below(3),
    period: 3 + rng.below(20),
    end,
  }
}

fn World.change_the_list(edit self, edit rng: random.Rng) {
  listed = @model.phrases.keys()
  at = rng.below(listed.size + 2)
  if at < listed.size { return @change(world => world.delete_phrase(listed[at])) }

  numbers = random_cut(edit rng).first_items(5 + rng.below(10))
  by = Who.all[rng.below(Who.all.size)]
  @change(world => world.list_phrase(numbers, by))
}

fn World.take_random_step(edit self, edit rng: random.Rng) {
  who = Who.all[rng.below(Who.all.size)]
  story = rng.choice(@model.stories).map(chosen => copy chosen)
  match rng.below(21) {
    0..=5 => {
      numbers = random_text(edit rng)
      var credits = List<(Who, Span)>()
      for _ in 0..[0, 0, 0, 1, 1, 2][rng.below(6)] {
        credits.push(random_credit(edit rng, numbers.size))
      }

      loaded = Story {
        id: @new_id(),
        by: who,
        minute: @model.minute + if rng.below(5) == 0 { 1 + rng.below(3) } else { -rng.below(5) },
        numbers,
        credits,
      }

      @change(world => world.load(loaded))
    }
    6..=12 => if story is some(source) {
      wanted = random_span(edit rng, source.numbers.size, 12)
      min_words = if rng.below(3) == 0 { 1 + rng.below(wanted.size()) } else { 1 }
      @wait_as_a_request_does(edit rng)
      follows_edits = rng.below(2) == 0
      @change(world => if follows_edits {
        world.ask_following_edits(source, wanted, min_words)
      } else {
        world.ask(source, wanted, min_words)
      })
    }
    13..=15 => {
      deal = random_deal(edit rng, @model.minute)
      @change(world => world.grant(who, deal))
    }
    16 => @change(world => world.grant(who, none))
    17 => if story is some(removed) { @change(world => world.remove(removed.id)) }
    18 => {
      passes = @state.passes.all().keys()
      if rng.choice(passes) is some(id) { @change(world => world.release(id)) }
    }
    else => @model.minute += 1 + rng.below(3)
  }

  // The background job may be behind, so the next step can meet passes that are under review.
  if rng.below(3) > 0 { @run_reviews() }
}

test "what's on display is always lawful, and as much as could be" (seed: u32) {
  deal = Deal { excerpt: 10, article: 20, delay: 0, period: 15, end: none }
  var world = new_world(seed, deal), rng = random.new(seed)
  has_stock = rng.below(2) == 0
  for _ in 0..40 {
    if has_stock and rng.below(5) == 0 { world.change_the_list(edit rng) }
    world.take_random_step(edit rng)
    expect world.model.is_lawful(world.shown())
  }

  world.run_reviews()
}

// Long passes on much edited copies, whose carriers then withdraw or narrow their terms one by one.
test "the service follows the model where most passes have to be reworded" (seed: u32) {
  deal = Deal { excerpt: 25, article: 60, delay: 0, period: 15, end: none }
  var world = new_world(seed, deal), rng = random.new(seed)
  for by in Who.all[rng.below(3)..] {
    var numbers = counting(0, 40), credits = List<(Who, Span)>()
    for _ in 0..rng.below(6) {
      at = rng.below(numbers.size - 3)
      numbers.remove_range(at, at + rng.below(3))
      for _ in 0..rng.below(3) { numbers.insert(at, [50, 51, at][rng.below(3)]) }
    }

    if by == :nile { credits.push((:mena, Span { start: 0, end: numbers.size })) }
    if rng.below(2) == 0 { credits.push((:afp, random_span(edit rng, numbers.size, 2))) }
    story = Story { id: world.new_id(), by, minute: 10 - rng.below(5), numbers, credits }
    world.change(each => each.load(story))
  }

  for _ in 0..8 {
    story = copy world.model.stories[rng.below(world.model.stories.size)]
    wanted = random_span(edit rng, story.numbers.size, 40)
    world.change(each => each.ask_following_edits(story, wanted, 1))
    who = Who.all[1 + rng.below(4)]
    narrower: Deal? = if rng.below(2) == 0 {
      Deal { ..deal, excerpt: 1 + rng.below(25) }
    } else {
      none
    }

    world.change(each => each.grant(who, narrower))
    world.run_reviews()
  }
}

fn World.load_report(edit self, by: Who) {
  credits: List<(Who, Span)> = [(:mena, Span { start: 0, end: 20 })]
  @load(Story { id: @new_id(), by, minute: 10, numbers: counting(0, 20), credits })
}

// Every paper carries one agency's report, and passes use up their allowances. Then changes of all
// kinds come while those of the last are still waiting for their reviews.
test "the service follows the model where passes that are waiting want the same words" (seed: u32) {
  deal = Deal { excerpt: 10, article: 20, delay: 0, period: 15, end: none }
  var world = new_world(seed, deal), rng = random.new(seed)
  world.grant(:mena, Deal { ..deal, article: 40 + rng.below(40) })
  for by in Who.all[2..] { world.load_report(by) }
  for _ in 0..10 {
    story = copy world.model.stories[rng.below(world.model.stories.size)]
    wanted = random_span(edit rng, 20, 10)
    world.change(each => each.ask(story, wanted, 1))
  }

  for _ in 0..6 {
    who = Who.all[rng.below(Who.all.size)]
    match rng.below(7) {
      0 => world.change(each => each.grant(who, none))
      1 | 2 => {
        other = Deal {
          ..deal,
          excerpt: 5 + rng.below(6),
          article: 10 + rng.below(40),
          period: 1 + rng.below(20),
        }

        world.change(each => each.grant(who, other))
      }
      3 => world.change(each => each.load_report(who))
      4 => world.change_the_list(edit rng)
      5 => world.model.minute += 1
      else => _ = world.run_review()
    }
  }

  world.run_reviews()
}
