# Reviews

## 2027-01-09, at ce1130d

One bug was found. All of this was run against the built server, on 4 cores.

### Bug: a few daily articles from one template can't be loaded, or removed

**Input.** On an empty server, one paper loads its prayer times for day d = 0, 1, 2 and 3, each with
its own url and time. An article has 700 words, in one line for each of 20 cities, j = 0 to 19. CITY
is the city's one-word name, and MM is 10 + j + d:

    مواقيت الصلاة اليوم في CITY: موعد صلاة الفجر 5:MM ص، موعد صلاة الظهر 12:MM م، موعد صلاة العصر 2:MM م، موعد صلاة المغرب 5:MM م، موعد صلاة العشاء 6:MM م.

**Right answer.** Each gets 201 promptly, and can be removed. Papers print such articles every day.
These are far within the limits on size and repeats, and are none of the cases that NOTES.md says
may take 5 s. README.md gives 1 to 2 s for a load whose words are in 10,000 articles.

**What it did.** The loads took 0.09 s, 2.5 s and 4.9 s, and **the fourth got 422 with `over_cpu`**.
`DELETE` of the first article then got the same 422. In a second run, the third load was refused.
Another paper's withdrawal, sent during such a load, waited 4.7 s.
- Listing the template's fixed words as stock phrases only put the refusal off to the seventh day.
- If several papers carry the same day's article unchanged, the 13th copy is refused.
- Daily dollar rates, of 225 words, are refused on the 38th day. Each has this line for 15 banks,
  j = 0 to 14, where NN is 10 + d + j % 4 and d counts from 1:

      سجل سعر الدولار اليوم في بنك BANK نحو 48.NN جنيه للشراء و 49.NN جنيه للبيع.

### For the owner to decide

Each of these follows from README.md or NOTES.md, and was seen to happen. Each could hurt someone.

1. **A pass without `follow_edits` can change its sense, with `reworded` false.** After a
   withdrawal, «لن نرفع أسعار الوقود…» became «نرفع أسعار الوقود…», from a copy without the first
   word. Another went from `-5%` to `5$`, since matching ignores signs. README.md warns of a changed
   sense only for `follow_edits`.
2. **A later copy can undo a paper's withdrawal.** Nile printed a story first, and withdrew. Once
   Delta's copy credited Delta, or an agency reprinted it with no credit, a pass for Nile's article
   showed the same words from that copy, with no mention of Nile.
3. **An agency's words can be shown after it withdraws,** from a paper's uncredited copy: if the
   agency's own report is removed, if it's a flash of nine words, or if every ninth word is changed.
4. **One wrong time ends passes for good.** An agency's report was loaded with a time two hours
   ahead, as when Cairo's time is sent as UTC. The live pass on a paper's credited copy ended, and
   removing the report didn't bring it back. Nothing warns of a time that's in the future.
5. **One report can have several allowances.** With 15 words an article, 30 were live when the
   agency had sent the report again with one more word, and when two papers had a half each.
6. **An unlisted footer belongs to whoever had it first.** When that paper withdrew, another paper
   couldn't be quoted on those ten words of its own article.
7. **Sites and publishers get `null` for a history's past words,** even a publisher's own, under an
   agreement that still stands. The ticket names no such exception. NOTES.md asks about this.
8. **One long history can stop editors from listing passes.** A pass with 196 KB of text was moved
   1,500 times by two papers' withdrawals. It and `GET /passes` then got 507, and the list still did
   once the pass was released.

### What else was tried, with no bug found

- The ticket's cases 1 to 6, with a kill for the restart. Case 7 wasn't tried.
- About 43,000 random loads, removals, passes, agreements and stock phrases, against a model written
  for this review. It checked copies, holders, lengths, allowances and each history's words, on
  edited and repeated texts, some of over 1,000 words. It didn't check that an excerpt is the longest.
- A stranger and each role on 11 routes, a repeated request after a withdrawal, and 40 callers at
  once on one allowance.
- A kill during a withdrawal under 4,000 passes, and a period that ran out while the server was down.
- Odd punctuation, numbers, ligatures and control characters, other spellings of a url, times from
  the year 0 to 9999, and bad pages and selections.
