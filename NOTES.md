# Notes

## Open questions about the spec

None.

## Rules that must always hold

1. Nothing of mine is shown unless my agreement allows it now: not before my delay is over, not
   after my display period, and not once I have withdrawn.
2. All live excerpts from my article together stay within its word allowance.
3. A passage credited to my agency follows my terms, whichever paper carried it, and so do its
   pieces, by the list of stock phrases as it is now.
4. An excerpt is one unbroken run of one article's exact characters, with every vowel mark and
   spelling as I printed it.
5. When an agreement narrows or ends, my pass keeps as many of its words as any permitted source
   can give, less any that it then gives up for rule 12.
6. Only I, or the aggregator's admin, can change my agreement.
7. Only the admin changes the list of stock phrases.
8. My pass is reworded only if I allowed that, and then it says so. It always begins and ends with
   words that I asked for.
9. When an entry in my pass's history has a `text`, it's character for character what the pass
   showed then.
10. Reading a history changes no pass, and uses no allowance.
11. A pass that's still permitted never loses words to a newer one.
12. No excerpt that's issued or reviewed parts joined words.

## Other rules

Matching
- It ignores vowel marks, tatweel, direction marks, punctuation, ligatures, Latin case and accents,
  and the script of digits. أ إ آ ٱ match ا, ى matches ي, ة matches ه, and ؤ ئ يء يئ match ء.
  ڤ matches ف, چ matches ج and پ matches ب.
- These differ: ﷺ and the words that it stands for, هيئة and هيأة, and 1,000 and 1000. Spacing isn't
  evened out, so عبد الله is two words and doesn't match عبدالله.
- A number such as 3.5 is one word. An excerpt includes the punctuation attached to its end words.

Shared passages
- Two places share a passage only if they have ten words in a row that are stock in neither, however
  far apart they were published. It takes in all the matching words before and after those, stock or
  not, up to a word that differs. So an agency's flash of nine words belongs to any paper that
  prints it with no credit.
- A passage carries on past an edit. From either end, up to five words are skipped in each place,
  not necessarily as many in both. If the next three match, stock or not, they and all the matching
  words beyond them are a *piece*, and it carries on from that one's far end in the same way. At
  most 40 words lie between the passage and a piece, in each place. Every way of skipping counts.
  A piece's words are shared just as a passage's are, and skipped words aren't.
- A word is stock where it's inside a whole listed phrase, matched as a quote is, in articles loaded
  before or after the listing.
- A copy of a copy is a copy. If A shares a passage with B and another with C, the words that are in
  both have the same holders in all three, however few they are, and any of the three may be their
  source. A passage that one article prints twice is shared in the same way.

Attribution
- A credit covers every place where its quote is, stock or not, and the same words in every copy. It
  may name a paper as well as an agency. What an agency prints is credited to it, unless it credits
  another.
- A shared passage that nobody credits is its first publisher's, and if that one withdraws, a later
  copy is no replacement. If several printed it at the same moment, or copies credit different
  agencies, all of them have to permit it.
- A later copy takes a story from the paper that had it first if it credits its own publisher, or if
  an agency reprints it with no credit. The first paper's withdrawal then doesn't stop it.
- A holder's original is its own first printing of the words, or if none is loaded, anyone's first.
- Live passes are attributed again when a copy of their words is loaded or removed, and when a stock
  phrase is listed or deleted within about 60 words of theirs, in any copy. So are all of them at
  the first start of a version that attributes words differently.

Articles
- An article can be loaded only once. It's the same one if it has the same url, apart from http or
  https, the host's case, a default port, dot segments and % escapes. It's also the same if it has
  the same publisher, time and words.
- Removing an article ends its own passes, and forgets its credits and its time. To correct an
  article, remove it and load it again.
- An article keeps the word positions that it was loaded with, even under a new version.

Terms
- An agency's terms add to the carrying paper's. An excerpt needs both, and the stricter wins.
- In another's article, a holder's delay and period run from its original, and the words count
  against that original. But each of its own articles has its own time and allowance, and a pass may
  move between them.
- Two passes for the same words count twice.
- A display period begins when the delay ends. A new agreement applies at once to every article.
- A publisher with no agreement permits nothing.

Passes
- Without `follow_edits`, a pass gets the most words in a row, of those asked for, that any one copy
  permits. That may drop words from the start as well as the end. On a tie it stays with the article
  that it's on.
- A `quote` that's in its article more than once asks for the first place.
- A pass never wins words back, and an ended one stays ended, even if the agreement widens again.
- A repeated request for a pass gets the same pass, as it is now.

Reviews
- When an allowance shrinks, the newest passes give way.
- Passes are reviewed in the order that they stopped showing, and those that stopped together go
  oldest first. Those that a change takes down while others are waiting count as having stopped with
  the first of those. But permitted passes that are only being attributed again go ahead, for as
  long as each needs no more than it had. A review that has been stuck for a minute loses its place,
  and no longer holds up new passes or other reviews.
- A load, a removal or a stock phrase that changes no holders ends nothing, and isn't given as the
  cause of what an agreement or the time did.
- A publisher may change its agreement as often as it likes. If hundreds of passes rely on it, they
  are looked at in batches, which may take seconds. Until then, new passes and replacements wait,
  and a smaller allowance hides all the passes that count against it. Sending the agreement that's
  in force holds up nothing.

Numbers
- Two neighbouring words of an article are *joined* if the second begins with a digit, and either
  the first ends with a digit or no space lies between them. Digits of any script count. Attached
  punctuation and marks aren't a word's beginning or end, and a zero-width space is a space.
- Once an excerpt is chosen, it gives up the fewest words at each end so that it parts no joined
  words in the article shown. No other stretch or copy is tried, even if it would leave more.
- Words that are given up are lost to the pass, and use no allowance.

Passes that follow edits
- A pass's *own words* are those asked for, less any that an earlier choice didn't keep.
- A *version* is a run of one article that keeps printings of some of the own words, in order, and
  begins and ends with one. Between one kept word and the next, at most five of the words asked for
  are dropped, and at most five others are added. An exact excerpt is a version too.
- When it's issued or reviewed, the pass gets the permitted version that keeps the most words. On a
  tie it stays with the article that it's on, and then takes the version with the fewest words
  dropped or added inside it. Other exact ties go as for any pass. Of edited versions that still
  tie, it takes the one at its own place, then the earliest article's, and then the first in that.
- A word that was dropped earlier and is shown again counts as both dropped and added.
- `min_words` counts kept words. Every word that's shown needs its holders' permission, and counts
  against excerpt lengths, allowances and a pass's 1,000 words.
- `reworded` goes by the words that were asked for, even after their article has been removed.

Limits
- An article has at most 200,000 bytes and 100 credits, whose quotes are in at most 1,000 places.
- Places that overlap all count toward `too_repetitive`, which is answered within a second. An
  article's total repeats aren't limited.
- At most 1,000 stock phrases are listed, and no two of them match.
- Articles are kept until an editor removes them, since they decide who printed a passage first, and
  passes are kept for ever. Each review adds to its pass's history. If those fill the memory that's
  kept for reviews, passes stay under review until articles are removed or there's more memory.
- A load, a removal or a change to the stock phrases that takes over 5 s or 256 MiB is refused, and
  other writes wait for it until then. That can happen with tens of thousands of live passes on its
  words, a phrase that's in well over 10,000 articles, or a long jumble of under five different
  words. A request for a pass is refused in the same way if its search takes over 2 s.
- Reading passes may take 2 s and 512 MiB, or less on a small server. A history needs twice the size
  of its words, so there's room for 1,000 entries of 200,000 bytes. Much past that, an editor gets
  507 for the pass and for a list that reaches it, until its articles are removed. A site doesn't.
