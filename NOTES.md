# Notes

## Open questions about the spec
- Is the lower capacity acceptable? The ticket allows refusing "somewhat sooner", but the disk
  tables' caches take nearly half of memory once pages are busy, and the library has no setting for
  them. To keep rule 22, 256 MB now holds a quarter to two fifths of the rows that it did.
- Should pages be kept for less than 7 days when memory is tight? Each takes a few bytes, so a
  server can only hold so many. For now none is removed early, and new ones are slowed, to one a
  second at worst.

## Rules that must always hold
1. I never see the same post twice on a page.
2. On a page, the two rankings' pick counts never differ by more than one.
3. When I widen a trial, everyone who was in it stays in it. A trial is never narrowed.
4. My reaction is credited once, to the ranking that picked the post on the page I was served, even
   if its trial has since ended. An expired page earns no credit.
5. The report counts each reader once, by all of their credits. It names a winner just when more
   readers preferred that ranking and the p-value is under 0.05.
6. Only a manager, or a trial's plan, can change a trial or how feeds are ranked. Only a manager can
   see a trial. Nobody else can see my pages, or post, follow or react as me.
7. As a reader, no reply tells me of a plan, whether I'm in a trial, or who picked a post. That I
   may guess from a page's order is accepted.
8. Neither ranking is favored: each is as likely as the other to pick first in a round.
9. Only the first manager appoints and dismisses. When I dismiss a manager, they have no way back in
   unless I appoint them.
10. No one member's posts, within their quota, stop me joining, posting, following or reacting on a
    server with 256 MB.
11. As first manager, I can see everyone who has a manager's rights.
12. When I ask for a page, or retry, I get the page that my request saved, with each post's exact
    text.
13. A planned trial gets one verdict. Once I've seen it, it never changes, whatever reactions,
    retries or crashes follow. Its plan never changes either.
14. A plan only adopts a ranking that won its full run, and does so once. Whoever started the trial
    has to be a manager at the verdict's time.
15. A plan never narrows a trial, or blends a page after its end.
16. A verdict counts just the reactions made before its time. Lateness never changes a plan's times
    or what is counted, and a plan finishes even when memory is full.
17. A page never has more posts by one author than I asked for.
18. My page is only short when no other post on offer would fit.
19. If nothing else changes, scrolling on until an empty page shows me every post on offer, once.
20. Once I've restarted with a first manager's new password, neither the old one nor any earlier
    token works as them.
21. In a trial, a ranking whose post is passed over keeps its turn, and picks its best post that
    fits.
22. With memory full, I can still get a page whether or not I'm in a trial, and a manager can still
    read a report and end a trial. No run of requests for pages makes that take a restart.

## Other rules that a user would notice
- Anyone may join, up to 600 an hour from each address.
- Posts, reactions and accounts can't be deleted. A member can stop following someone.
- A page is chosen from the 500 newest posts of those whom the reader follows, less the ones that
  the reader has reacted to. It has nobody else's posts, and nobody can follow themselves.
- `per_author` doesn't reach past those 500, so a busy author can still push others out of them.
- An empty `per_author=` gets 400, as an empty `size=` does.
- Any member may follow any other, and read their posts.
- Starting the server with a new name in `MANAGER_NAME` adds another first manager. Each is listed
  with `first` true, and neither can dismiss the other.
- If a first manager's password can't be checked or saved, the server doesn't start.
- A member whose name has an @ after its first character can't be made a manager, and that gets
  404. Addresses aren't confirmed, so it may be a stranger's.
- A post can only be reacted to on a page, and not from its author's list of posts.
- A retry under an `Idempotency-Key` gets the same page, with its posts' present reaction counts.
- A second reaction to a post gets 204 and changes nothing, even from another page or when memory is
  full.
- A page is kept for 7 days. After that, reading it, reacting on it or scrolling on from it gets
  404. Credits and reports are kept for good.
- A scroll has at most 501 pages, and can't go on once its first page has expired.
- Each trial draws its own sample of readers. They're in its report once it has served them a post
  on a blended page.
- A reader who reacted to nothing is a tie, and the report says how many of its ties are those.
- A ranking never changes, its name is never reused, and one of its weights has to be above 0.
- The current ranking can't be changed while a trial runs or awaits its verdict, and ending a trial
  by hand doesn't adopt its winner. An ended trial can't be widened or started again.
- A `plan` of null is no plan. A plan with an unknown field, or a null one, gets 400.
- A stopped trial takes none of its later steps.
- A plan adopts as usual even if memory was full during its run. Reactions get 507 then, so its
  verdict rests on those that were saved.
- Dismissing a manager doesn't stop their plan, which still widens, ends and gets its verdict. For
  adopting, only their being a manager at the verdict's time matters.
- A ranking may be tried against itself, to see what chance alone looks like.
- A post has 1 to 4,000 bytes of text, and a ranking's name 1 to 100.
- Rule 22 doesn't cover a server that's full of members' further sessions, or has more rows than its
  share, since those can take the memory that's kept for pages.
- A member may have 50,000 posts, 5,000 follows, 250,000 reactions and 10,000 saved pages, and
  there may be 10,000 rankings. Past those, a request gets 409.
