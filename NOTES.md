# Notes

## Rules that must always hold
1. I never see the same post twice on a page.
2. On a page, the two rankings' pick counts never differ by more than one. A ranking whose post is
   passed over keeps its turn, and picks its best post that fits.
3. Neither ranking is favored: each is as likely as the other to pick first in a round.
4. A page never has more posts by one author than I asked for, and is only short when no other post
   on offer would fit.
5. If nothing else changes, scrolling on until an empty page shows me every post on offer, once.
6. When I ask for a page, or retry within a day, I get the page that my request saved, with each
   post's exact text.
7. A trial is never narrowed, by hand or by its plan. When it's widened, everyone who was in it
   stays in it.
8. My reaction is credited once, to the ranking that picked the post on the page I was served, even
   if its trial has since ended. An expired page earns no credit.
9. The report counts each reader once, by all of their credits. It names a winner just when more
   readers preferred that ranking and the p-value is under 0.05.
10. A plan never changes, and lateness never moves its times. No page is blended after its end.
11. A planned trial gets one verdict, which counts just the reactions made before its time, however
    late it's reached. Once I've seen it, it never changes, whatever reactions, retries or crashes
    follow.
12. A plan only adopts a ranking that won its full run, and does so once. Whoever started the trial
    has to be a manager at the verdict's time.
13. Only a manager, or a trial's plan, can change a trial or how feeds are ranked. Only a manager
    can see a trial. Nobody else can see my pages, or post, follow or react as me.
14. As a reader, no reply tells me of a plan, whether I'm in a trial, or who picked a post. That I
    may guess from a page's order is accepted.
15. Only the first manager appoints and dismisses, and can see everyone who has a manager's rights.
    A manager who is dismissed has no way back in unless they're appointed again.
16. Once I've restarted with a first manager's new password, neither the old one nor any earlier
    token works as them.
17. No one member's posts, within their quota, stop me joining, posting, following or reacting on a
    server with 256 MB.
18. With memory full, I can still get a page whether or not I'm in a trial, a manager can still read
    a report and end a trial, and a plan still finishes. No run of requests for pages makes that
    take a restart. This doesn't cover a server that's full of members' further sessions, or has
    more rows than its share, since those can take the memory that's kept for pages.

## Other rules that a user would notice

**Members**
- Up to 600 members may join in an hour from each address.
- A token lasts 30 days. A member keeps 20 sessions at most, and a further login ends the oldest.
- Any member may follow any other, and read their posts. Nobody can follow themselves.
- Posts, reactions and accounts can't be deleted.
- A member may have 50,000 posts, 5,000 follows, 250,000 reactions and 10,000 saved pages, and
  there may be 10,000 rankings. Past those, a request gets 409.
- A post has 1 to 4,000 bytes of text, and a ranking's name 1 to 100.

**Managers**
- Starting the server with a new name in `MANAGER_NAME` adds another first manager. Each is listed
  with `first` true, and neither can dismiss the other.
- If a first manager's password can't be checked or saved, the server doesn't start.
- A member whose name has an @ after its first character can't be made a manager, and that gets
  404. Addresses aren't confirmed, so it may be a stranger's.
- A dismissed manager who retries an `Idempotency-Key` that they used as a manager gets 409
  `role_lowered`.

**Pages and reactions**
- `POST /pages` ignores a body, and any unknown name in its URL. An empty `size=` or `per_author=`
  gets 400.
- A retry of a page has its posts' present reaction counts.
- A page is kept for 7 days, even when memory is tight. After that, reading it, reacting on it or
  scrolling on from it gets 404. Credits and reports are kept for good.
- A scroll has at most 501 pages, and can't go on once its first page has expired.
- A second reaction to a post gets 204 and changes nothing, even from another page or when memory is
  full.

**Rankings and trials**
- A ranking never changes, its name is never reused, and one of its weights has to be above 0.
- A ranking may be tried against itself, to see what chance alone looks like.
- Each trial draws its own sample of readers. They're in its report once it has served them a post
  on a blended page. The report also says how many of its ties reacted to nothing.
- Ending a trial by hand doesn't adopt its winner. An ended trial can't be widened or started again.
- A `plan` of null is no plan. A plan with an unknown field, or a null one, gets 400.
- Dismissing a manager doesn't stop their plan, which still widens, ends and gets its verdict.
- A clock that's set back shows in the order of `newest`, and in a trial's times.
