# Reviews

## 2027-01-09, at ce1130d

One bug was found. All of this was run against the built server, on 4 cores.

### Bug: a few daily articles from one template can't be loaded, or removed

**Input.** On an empty server, one paper loads its prayer times for day d = 0, 1, 2 and 3, each with
its own url and time. An article has 700 words, in one line for each of 20 cities, j = 0 to 19. CITY
is the city's one-word name, and MM is 10 + j + d:

    مواقيت الصلاة اليوم في CITY: موعد صلاة الفجر 5:MM ص، موعد صلاة الظهر 12:MM م، موعد صلاة العصر 2:MM م، موعد صلاة المغرب 5:MM م، موعد صلاة العشاء 6:MM م.

**Right answer.** Each gets 201 promptly, and can be removed. Papers print such articles every day.
These are far within the limits on size and repeats, and are none of the cases that NOTES.md says
may take 5 s. README.md gives 1 to 2 s for a load whose words are in 10,000 articles.

**What it did.** The loads took 0.09 s, 2.5 s and 4.9 s, and **the fourth got 422 with `over_cpu`**.
`DELETE` of the first article then got the same 422. In a second run, the third load was refused.
Another paper's withdrawal, sent during such a load, waited 4.7 s.
- Listing the template's fixed words as stock phrases only put the refusal off to the seventh day.
- If several papers carry the same day's article unchanged, the 13th copy is refused.
- Daily dollar rates, of 225 words, are refused on the 38th day. Each has this line for 15 banks,
  j = 0 to 14, where NN is 10 + d + j % 4 and d counts from 1:

      سجل سعر الدولار اليوم في بنك BANK نحو 48.NN جنيه للشراء و 49.NN جنيه للبيع.

### For the owner to decide

Each of these follows from README.md or NOTES.md, and was seen to happen. Each could hurt someone.

1. **A pass without `follow_edits` can change its sense, with `reworded` false.** After a
   withdrawal, «لن نرفع أسعار الوقود…» became «نرفع أسعار الوقود…», from a copy without the first
   word. Another went from `-5%` to `5$`, since matching ignores signs. README.md warns of a changed
   sense only for `follow_edits`.
2. **A later copy can undo a paper's withdrawal.** Nile printed a story first, and withdrew. Once
   Delta's copy credited Delta, or an agency reprinted it with no credit, a pass for Nile's article
   showed the same words from that copy, with no mention of Nile.
3. **An agency's words can be shown after it withdraws,** from a paper's uncredited copy: if the
   agency's own report is removed, if it's a flash of nine words, or if every ninth word is changed.
4. **One wrong time ends passes for good.** An agency's report was loaded with a time two hours
   ahead, as when Cairo's time is sent as UTC. The live pass on a paper's credited copy ended, and
   removing the report didn't bring it back. Nothing warns of a time that's in the future.
5. **One report can have several allowances.** With 15 words an article, 30 were live when the
   agency had sent the report again with one more word, and when two papers had a half each.
6. **An unlisted footer belongs to whoever had it first.** When that paper withdrew, another paper
   couldn't be quoted on those ten words of its own article.
7. **Sites and publishers get `null` for a history's past words,** even a publisher's own, under an
   agreement that still stands. The ticket names no such exception. NOTES.md asks about this.
8. **One long history can stop editors from listing passes.** A pass with 196 KB of text was moved
   1,500 times by two papers' withdrawals. It and `GET /passes` then got 507, and the list still did
   once the pass was released.

### What else was tried, with no bug found

- The ticket's cases 1 to 6, with a kill for the restart. Case 7 wasn't tried.
- About 43,000 random loads, removals, passes, agreements and stock phrases, against a model written
  for this review. It checked copies, holders, lengths, allowances and each history's words, on
  edited and repeated texts, some of over 1,000 words. It didn't check that an excerpt is the longest.
- A stranger and each role on 11 routes, a repeated request after a withdrawal, and 40 callers at
  once on one allowance.
- A kill during a withdrawal under 4,000 passes, and a period that ran out while the server was down.
- Odd punctuation, numbers, ligatures and control characters, other spellings of a url, times from
  the year 0 to 9999, and bad pages and selections.

## 2027-01-09, a second review, at 4803f78

Two more bugs were found. All of this was run against the built server, on 4 cores. The code hasn't
changed since the review above, so its bug is still open.

### Bug 1: a withdrawal under 30 passes stops all new passes for over two minutes

**Input.** Ahram, Nile and 30 other papers each grant 40 words an excerpt and 1,000 an article, with
no delay, for 60 days. Every article is this forecast, with no credits:

    أعلنت الهيئة العامة للأرصاد الجوية أن درجة الحرارة العظمى المتوقعة غدا في القاهرة الكبرى تبلغ NN درجة مئوية وناشدت المواطنين متابعة النشرات الجوية الصادرة عنها وتوخي الحذر أثناء القيادة

1. Ahram printed it 31 days ago, with «نحو 9» for NN.
2. On each of the 30 days since, d = 0 to 29, Nile printed it with 10 + d for NN, and the 30 other
   papers copied that a minute later. That's 931 articles in all.
3. A pass with `follow_edits` is issued for the 29 words of each of Nile's 30 articles.
4. Nile withdraws.

**Right answer.** The passes move to Ahram's version within seconds. NOTES.md says that reviews
usually take milliseconds, and README.md gives 2 s for 1,000 such passes among 5,500 edited copies.
No load or pass before step 4 took over 20 ms. Without `follow_edits`, step 4 takes 0.2 s.

**What it did.** They moved to the right version, but **the last one took 140 s**, and each showed
nothing until its turn. Meanwhile:
- Requests for a pass on another paper's unrelated article got 503 with `reviewing`, 14 times in a
  row, after 5 to 10 s each.
- A third paper withdrew, and its excerpt was still shown for 3.9 s after it sent the request.

Afterward, a new pass with `follow_edits` for Nile's last article got 422 with `over_cpu`, though
Ahram's version is permitted. With 36 papers and 45 days, one pass's review took 9.5 s.

### Bug 2: loading a copy just after one paper withdraws ends another paper's passes

**Input.** Nile and then Delta printed the same 40 words, both credited to the agency Mena. Each
grants 40 words an excerpt, with no delay, for a day. Delta allows 1,000 words an article, and Nile
and Mena 1,000,000.

1. 100 passes of 10 words are issued on Delta's article, which uses up its allowance. Then 2,000 are
   issued for the same words of Nile's.
2. Nile withdraws. 10 ms later, before that's answered, an editor loads a third paper's later,
   uncredited copy. That paper has a delay of an hour, so its copy can't be shown.

**Right answer.** Delta's 100 passes stay live, and Nile's end with `agreement_changed`, which is
what happens without the load. The load changes no word's holders, and no agreement that Delta's
passes rely on has changed. They're also the oldest.

**What it did.** **All 100 of Delta's passes ended for good,** with `article_loaded`, and 100 of
Nile's newer ones took their allowance. From 998 to 1,666 of Nile's also gave `article_loaded` as
the cause of their end, though it was the withdrawal. With 300 passes on Nile's article, 50 of
Delta's ended. Each happened in six runs of six. NOTES.md's order of reviews allows the takeover,
but nothing there says that a pass which is still permitted can lose its words to a newer one.

### For the owner to decide

Each of these follows from README.md or NOTES.md, or isn't covered by them, and was seen to happen.

1. **One publisher can hold up everyone.** With 20,000 passes relying on it, its own account changed
   its terms slightly ten times a second. Until it stopped, others' requests for passes got 503, and
   another paper's withdrawn pass wasn't replaced. With 5,000 passes, the wait was 4 s.
2. **An excerpt can change a number.** «3-1» was cut to «3-», «10:30» to «10:», and «5 000 000» to
   «5». A sign or a bracket that touches the word before goes with that word, so the quote «-2 درجة»
   from «بين 3 و-2 درجة» showed «2 درجة».
3. **A quote can get other words than its own.** In «ارتفع 5% ثم تراجع -5% أمس», the quote `-5%`
   showed `5%`. The name «علي» showed an earlier «على». The first loose match wins over an exact one.
4. **A pass can stay live with a scrap.** When an agency withdrew, a pass for 23 words of a paper's
   copy became «أمس», the one word that the paper had changed. `min_words` is 1 unless it's set.
5. **Removing an article ends passes that only moved to it,** even though the article that they were
   asked for, and another copy, are permitted. Removing it is the only way to correct an article.

### What else was tried, with no bug found

- The ticket's case 7, on data from the builds at 1a9598a, 939a4ea and 621ade7, with a kill between.
- Eight callers at once, making about 28,000 random requests while periods and agreements ran out.
  None got a 5xx. Afterward each excerpt's `url`, `source` and `rights_holders` were right, and the
  lengths and allowances held, going by the server's own attribution. With no reviews waiting,
  loading and removing a later copy changed only the order of some `rights_holders`.
- Up to 60 edited copies of reports of 500 to 5,000 words, and listing ten stock phrases among 2,900
  articles. A decree of 95 similar lines, loaded 30 times, of which the last took 2.2 s.
- Filling 256 MB of memory, and then restarting, withdrawing, removing and loading again.
- Each data file cut short, and a second server on the same folder. No withdrawal was lost unnoticed.
- Paging the articles, passes, publishers and stock phrases, and past a removed article. Tokens after
  a change of password or a disabled account, and two callers with one idempotency key.
