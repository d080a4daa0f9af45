# Reviews

## 2027-01-08, at 64f715f
One small bug, in the order of tied posts. No lost data, wrong credit or panic was seen.

### What was tried
On the built server, except where it says otherwise:
- 14,000 random steps against a model written from README.md, with restarts. They made 4,896 pages
  with mixed sizes, limits and scrolls, and 25 trials. Every limit, credit, p-value and interval
  agreed. Of the rankings that weigh freshness, only `newest` was tried.
- Odd values of `per_author`, `after` and `from`, odd names, the longest posts made of control
  characters, bad plans, and another member's page or `Idempotency-Key`.
- 32 requests under one key, 16 at a time, and 40 readers at once through four kills and a verdict
  that came due while the server was down. All 1,689 pages and credits were kept.
- A second server on the same data, and a journal cut in half. Both were refused with a message.
- Full memory, the quota on pages, slow/largest.py, and retries after a day on a simulated clock.

A full disk and a clock that's set back weren't tried.

### Bugs
**1. Of two posts with equal scores, the older can come first.** This is minor.
- Input: the current ranking has freshness 0, closeness 3 and popularity 1. Ann follows bo and cy,
  who don't follow her. Cy posts "first", and ann reacts to it. Bo posts "old", and then cy posts
  "new". Ten other members react to "old". Ann asks for a page.
- Right answer: "new", then "old". By README.md's table, "new" scores 3 × 1/6 and "old" scores
  1 × 10/20. Both are 1/2, and "of equal scores, the newer post comes first".
- What it did: "old", then "new". With `size=1` it gave just "old". In the random run, 20 of the
  4,896 pages weren't in the order that README.md's scores give.

### For the owner to decide
README.md or NOTES.md names all or part of the first five. Each was seen.
1. **A busy author can still crowd everyone out.** Cy posts once, and then bo posts 499 times.
   `per_author=1` gives bo's newest and cy's. After one more from bo it gives bo's alone, and no
   scroll reaches cy's. Should a limited page look past the 500 newest?
2. **A post that was passed over can drop out of the scroll.** Bo has 500 posts, and ann opens a
   page with `per_author=1`. Bo posts again. She scrolls to an empty page, and never gets his
   oldest. The ticket and README.md say that it's "still on offer", with no exception. With two
   posts from cy near the end of such a scroll, it ends in 409 `scroll_too_long` and not an empty
   page.
3. **With memory full, a trial takes away its readers' feeds, which tells them that they're in it.**
   With `STET_MEMORY=48M` filled by reactions and a trial at 50 percent, a first page got 507 for 92
   of 195 readers in the trial, and for none of 205 outside it. All got pages once it was ended.
   README.md gives the 507, but rule 7 says that no reply tells. Should they get a plain page?
4. **In a trial, a limited page isn't today's page less the posts passed over,** as the open
   question in NOTES.md says. With `friends` on trial and the posts e1, d1, c1, f1 and b1 to b5,
   where ed, di and cy follow ann, `size=4&per_author=1` always had b5, c1, d1 and f1. The ticket's
   words give b5, c1, d1 and e1. Today's choice keeps the spec's even pick counts, so it looks
   right.
5. **Limited scrolls use up the quota on pages fast.** Where one author fills the feed, a scroll
   with `per_author=1` takes 501 pages, and 20 of those pass the 10,000. Then every new page gets
   409 until old ones expire, which takes up to 7 days.
6. **A retry is only safe for a day,** and README.md gives no limit. After 23 hours, the same key
   got the same post and page. After 26, it made a second post and a new page.
7. **A limit that's sent in the wrong place is ignored without a word.** `POST /pages` with the body
   `{"per_author": 1}`, or with `?per-author=1`, gets 201 and five posts by bo. Elsewhere, an
   unknown field in a body gets 400.

## 2027-01-08, at f383134
A second review, of what the first left out. Two bugs, both when memory is full. No lost data, wrong
credit or panic was seen. The first review's bug and points are still open.

### What was tried
On the built server:
- A trial with 50,000 readers in 256 MB, up to full memory and past it, with a plan running and one
  or four clients asking for pages. A server with room served 510,000 pages with none refused.
- An upgrade from the build at b535054, with 30,000 posts and with kills during its first starts.
  Every post, the page, the report, the managers and two retries were as before. Only a list's
  `next` from the old build didn't carry over.
- Each data file removed, cut in half and with a bit flipped, and the folder linked, or replaced
  while in use. It either had every post, or refused with a message.
- Long and odd ids in each path, one list's `next` in another, odd rankings' names and JSON, and
  README.md's first example.

In tests that aren't committed: a full disk through a verdict, a clock set back around a plan's end
and its verdict, a 90-day plan, and freshness mixed with closeness on either side of where two posts
swap. P-values and intervals agreed with a separate calculation, for up to a million votes.

A real full disk, and a server that's full of members alone, weren't tried.

### Bugs
Both start from this scene, which takes a minute or two to set up. With `STET_MEMORY=48M`, bo makes
50 posts, and boss starts a trial of `newest` at 100 percent. 3,000 readers join, 500 from each
loopback address, and each follows bo and opens a page of 50. They take turns reacting until one
gets 507, which is after about 35,000 reactions.

**1. On a full server, busy readers stop everyone's pages, and it stays that way after they stop.**
- Input: after the scene, four clients send `POST /pages` for those readers in turn, each waiting
  for its last reply. That's about 2,300 a second, and nobody is near their quota.
- Right answer: 201. All are in the trial already, and README.md says that with memory full, "Other
  pages, reports, unfollowing and ending a trial still work".
- What it did: after about 30,000 pages, nearly all got 503 or 507, and from 80 s on every one got
  503. After 20 s with no requests, a page still got 503, and so did `POST /trials/:id/end`.
  `GET /healthz` gave 200 throughout.
- With 256 MB and 50,000 readers, who had 215,000 reactions, it began 20 to 140 s into each of five
  runs, even with the trial at 1 percent. Then saved pages, unfollowing and `GET /trials` often got
  503 too, and some writes got 500. In the four runs that then went idle, it was still so 20 to 40 s
  later, though one had recovered for a while under load. A restart cured it, and in two runs the
  last 20,000 pages were checked and all there. It didn't happen in three runs with one client.

**2. On a full server, a large trial's report can't be read.**
- Input: after the scene, boss asks for `GET /trials/:id/report`.
- Right answer: 200 and the report, by the same sentence in README.md.
- What it did: 503, "the service is low on memory right now", on every try, and also once the trial
  was ended. It worked before memory was full. With 256 MB and 49,853 readers it was the same, even
  after a minute with no requests, and until a restart. It began at 48,000 readers, while posts were
  still being taken. `GET /trials/:id/readers` still worked.

### For the owner to decide
Each was seen.
1. **256 MB fills sooner than README.md's table suggests.** 50,000 members, with two follows, one
   page and four reactions each in a trial, come to about 60% by that table. They filled it, and
   joining got 503. A restart on 215,000 reactions used 152 MB and took posts again, but 25,000
   pages later they got 507. README.md says that pages are on disk, and allows no memory for them.
2. **A password can never be changed, even the first manager's.** After a restart with a new
   `MANAGER_PASSWORD`, the old one still logs in and the new one gets 401. Another first manager
   can't dismiss the old one, as NOTES.md says, so whoever learns that password keeps its rights.
3. **A full disk stops feeds and plans,** and README.md only speaks of full memory. On a simulated
   disk that refused every write, pages, reactions, logging in and ending the trial got 507. The
   plan showed as running 4 minutes after its end. Once there was room, its verdict came within a
   second, with the planned times.
4. **A token lasts 30 days,** which neither README.md nor NOTES.md says. Boss's worked on day 29 of
   a 90-day plan, and got 401 on day 31.
5. **A clock that's set back shows in the data.** After an hour's step back, `newest` put a post
   below one that was made before it, and a trial that was then stopped had `ended_at` an hour
   before `started_at`. No verdict changed, and no ended trial reopened.
