# Notes

## Open questions about the spec
- **Does a reaction count once its trial has ended?** Here it does, if the trial served its page,
  since the spec credits "the page actually served". So a report can move until those pages expire.
- **Is a reader who reacted to nothing a tie?** Here they are, and the report also says how many of
  the ties are such readers. The sign test leaves ties out, so it's the same either way.
- **May a trial be narrowed?** Here it may not, since that would drop readers. End it instead.
- **Whose posts are in a feed?** Here, only those of the members whom the reader follows.
- **May things be taken back?** The spec has no deleting of posts, reactions or accounts, and so
  neither does the service. A member can stop following someone.
- **Who appoints managers?** Here only the first manager does. If any manager could, one might keep
  a second account past their dismissal, so that would need a route that lists the managers too.
- **May anyone join?** Here they may, 600 an hour from each address, and each account is a reader.
  So one person with six accounts can decide a small trial. Invitations would stop that.
- **How much may members store?** Posts are kept in memory for good, and one member's quota is about
  200 MB. Once a few accounts have filled the server's memory, nobody can post or join. The
  alternatives are a smaller quota, posts on disk, or a way for managers to remove an account.
- **Must a trial be hidden from its readers?** Here no reply tells them, but a page's order can.

## Rules that must always hold
1. I never see the same post twice on a page.
2. On a page, the two rankings' pick counts never differ by more than one.
3. When I widen a trial, everyone who was in it stays in it.
4. My reaction is credited once, to the ranking that picked the post on the page I was served. An
   expired page earns no credit.
5. The report counts each reader once, by all of their credits. It names a winner just when more
   readers preferred that ranking and the p-value is under 0.05.
6. Only a manager can change how feeds are ranked, or see a trial. Nobody else can see my pages,
   or post, follow or react as me.
7. As a reader, I'm never told whether I'm in a trial, or who picked a post.
8. Neither ranking is favored: each is as likely as the other to pick first in a round.
9. When I dismiss a manager, they have no way back in unless I appoint them.

## Other rules that a user would notice
- A page is chosen from the 500 newest posts of those whom the reader follows, less the ones that
  the reader has reacted to. Nobody can follow themselves.
- Any member may follow any other, and read their posts.
- A member whose name has an @ after its first character can't be made a manager, and that gets
  404. Addresses aren't confirmed, so it may be a stranger's.
- A post can only be reacted to on a page, and not from its author's list of posts.
- A retry under an `Idempotency-Key` gets the same page, with its posts' present reaction counts.
- A second reaction to a post gets 204 and changes nothing, even from another page.
- A page is kept for 7 days. After that, reading it, reacting on it or scrolling on from it gets 404.
  Credits and reports are kept for good.
- A scroll has at most 501 pages, and can't go on once its first page has expired.
- Each trial draws its own sample of readers. They're in its report once it has served them a post.
- A ranking never changes, its name is never reused, and one of its weights has to be above 0.
- The current ranking can't be changed while a trial runs, and ending a trial doesn't adopt its
  winner. An ended trial can't be widened or started again.
- A ranking may be tried against itself, to see what chance alone looks like.
- A post has 1 to 4,000 bytes of text, and a ranking's name 1 to 100.
- A member may have 50,000 posts, 5,000 follows, 250,000 reactions and 10,000 saved pages, and
  there may be 10,000 rankings. Past those, a request gets 409.
