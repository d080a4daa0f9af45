# Reviews

## 2027-01-08, at 64f715f
One small bug, in the order of tied posts. No lost data, wrong credit or panic was seen.

### What was tried
On the built server, except where it says otherwise:
- 14,000 random steps against a model written from README.md, with restarts. They made 4,896 pages
  with mixed sizes, limits and scrolls, and 25 trials. Every limit, credit, p-value and interval
  agreed. Of the rankings that weigh freshness, only `newest` was tried.
- Odd values of `per_author`, `after` and `from`, odd names, the longest posts made of control
  characters, bad plans, and another member's page or `Idempotency-Key`.
- 32 requests under one key, 16 at a time, and 40 readers at once through four kills and a verdict
  that came due while the server was down. All 1,689 pages and credits were kept.
- A second server on the same data, and a journal cut in half. Both were refused with a message.
- Full memory, the quota on pages, slow/largest.py, and retries after a day on a simulated clock.

A full disk and a clock that's set back weren't tried.

### Bugs
**1. Of two posts with equal scores, the older can come first.** This is minor.
- Input: the current ranking has freshness 0, closeness 3 and popularity 1. Ann follows bo and cy,
  who don't follow her. Cy posts "first", and ann reacts to it. Bo posts "old", and then cy posts
  "new". Ten other members react to "old". Ann asks for a page.
- Right answer: "new", then "old". By README.md's table, "new" scores 3 × 1/6 and "old" scores
  1 × 10/20. Both are 1/2, and "of equal scores, the newer post comes first".
- What it did: "old", then "new". With `size=1` it gave just "old". In the random run, 20 of the
  4,896 pages weren't in the order that README.md's scores give.

### For the owner to decide
README.md or NOTES.md names all or part of the first five. Each was seen.
1. **A busy author can still crowd everyone out.** Cy posts once, and then bo posts 499 times.
   `per_author=1` gives bo's newest and cy's. After one more from bo it gives bo's alone, and no
   scroll reaches cy's. Should a limited page look past the 500 newest?
2. **A post that was passed over can drop out of the scroll.** Bo has 500 posts, and ann opens a
   page with `per_author=1`. Bo posts again. She scrolls to an empty page, and never gets his
   oldest. The ticket and README.md say that it's "still on offer", with no exception. With two
   posts from cy near the end of such a scroll, it ends in 409 `scroll_too_long` and not an empty
   page.
3. **With memory full, a trial takes away its readers' feeds, which tells them that they're in it.**
   With `STET_MEMORY=48M` filled by reactions and a trial at 50 percent, a first page got 507 for 92
   of 195 readers in the trial, and for none of 205 outside it. All got pages once it was ended.
   README.md gives the 507, but rule 7 says that no reply tells. Should they get a plain page?
4. **In a trial, a limited page isn't today's page less the posts passed over,** as the open
   question in NOTES.md says. With `friends` on trial and the posts e1, d1, c1, f1 and b1 to b5,
   where ed, di and cy follow ann, `size=4&per_author=1` always had b5, c1, d1 and f1. The ticket's
   words give b5, c1, d1 and e1. Today's choice keeps the spec's even pick counts, so it looks
   right.
5. **Limited scrolls use up the quota on pages fast.** Where one author fills the feed, a scroll
   with `per_author=1` takes 501 pages, and 20 of those pass the 10,000. Then every new page gets
   409 until old ones expire, which takes up to 7 days.
6. **A retry is only safe for a day,** and README.md gives no limit. After 23 hours, the same key
   got the same post and page. After 26, it made a second post and a new page.
7. **A limit that's sent in the wrong place is ignored without a word.** `POST /pages` with the body
   `{"per_author": 1}`, or with `?per-author=1`, gets 201 and five posts by bo. Elsewhere, an
   unknown field in a body gets 400.
