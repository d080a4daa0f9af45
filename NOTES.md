# Notes

## Open questions about the spec
- **Does a reaction count once its trial has ended?** Here it does, if the trial served its page,
  since the spec credits "the page actually served". So a report can move until those pages expire.
- **Is a reader who reacted to nothing a tie?** Here they are, and the report also says how many of
  the ties are such readers. The sign test leaves ties out, so it's the same either way.
- **May a trial be narrowed?** Here it may not, since that would drop readers. End it instead.
- **Whose posts are in a feed?** Here, only those of the members whom the reader follows.
- **May things be taken back?** The spec has no deleting of posts, reactions or accounts, and so
  neither does the service. A member can stop following someone.

## Rules that must always hold
1. I never see the same post twice on a page.
2. On a page, the two rankings' pick counts never differ by more than one.
3. When I widen a trial, everyone who was in it stays in it.
4. My reaction is credited once, to the ranking that picked the post on the page I was served.
5. The report counts each reader once, and never names a winner that fewer readers preferred.
6. Only a manager can change how feeds are ranked, or see a trial. Nobody else can see my pages,
   or post, follow or react as me.
