// Chooses a new page's posts, and who picked each. It saves nothing.
import server/http
import server/saved_state { Tx }
import ./draft { AuthorLimit, Side }
import ./ranking { Candidate }
import ./state { Page, PageId, State, TrialId }
import ./trial { Trial }

pub type PageSize = Int where 1 <= it <= 50
pub type PerAuthor = Int where 1 <= it <= 50

// `after` is the page that the reader is scrolling on from. No page is longer than 50, so a
// `per_author` of that is no limit.
pub data PageQuery is http.Query { size: PageSize = 20, per_author: PerAuthor = 50, after: PageId? }

// Two rankings take turns picking from the posts that are `offered`. `coins` says who goes first in
// each round, and `enrolled` is the trial that the page is blended for, if any.
pub fn compose(
  state: State,
  tx: Tx,
  query: PageQuery,
  offered: [Candidate],
  coins: [Side],
  enrolled: (TrialId, Trial)?,
) -> Page {
  proved require if enrolled is some((id, trial)) { state.trials.row(id) == trial }

  spec asked = limit_for(query, offered)
  spec by_current = state.ranking(state.current_ranking).order(offered)

  // The page is marked with the trial that it's blended for.
  claim result.trial == enrolled.map(((id, _)) => id)

  // Each side picks by its own ranking. Outside a trial, both pick by the current one.
  claim picks_in_order(result, :current, by_current, asked)
  claim if result.trial is some(id) {
    state.trials.row(id) is some(trial)
      and picks_in_order(result, :proposed, state.ranking(trial.proposed).order(offered), asked)
  } else {
    picks_in_order(result, :proposed, by_current, asked)
  }

  // The coins say who picks first in each round.
  claim every place, pick in result.lineup.picks {
    (pick.picker == coins[place / 2]) == (place % 2 == 0)
  }

  // The page has as many posts as were asked for, or else no other on offer would fit.
  claim result.lineup.picks.size <= query.size
  claim result.lineup.picks.size == query.size
    or every candidate in offered { not asked.fits(candidate.post, result.lineup.picks) }

  // No author has more posts on it than were asked for.
  claim every author: Text {
    asked.posts_by(author, result.lineup.picks) <= query.per_author
  }

  // A limit never ends a scroll early, and without one, a short page is the end.
  claim result.lineup.picks.is_empty() == offered.is_empty()
  claim if result.lineup.picks.size < query.size <= query.per_author {
    every candidate in offered { draft.is_taken(result.lineup.picks, candidate.post) }
  }

  current = state.ranking(state.current_ranking).order(offered)

  // Outside a trial the current ranking takes both sides' turns, so the page is in its order.
  proposed = if enrolled is some((_, trial)) {
    state.ranking(trial.proposed).order(offered)
  } else {
    copy current
  }

  Page {
    served_at: tx.now,
    previous: query.after,
    trial: enrolled.map(((id, _)) => id),
    lineup: draft.draft(current, proposed, query.size, limit_for(query, offered), coins),
  }
}

fn limit_for(query: PageQuery, offered: [Candidate]) -> AuthorLimit {
  // It's the limit that was asked for, and each post has the author that it was offered with.
  claim result.per_author == query.per_author
  claim every candidate in offered {
    any same in offered {
      same.post == candidate.post and result.authors.get(candidate.post) == same.author
    }
  }

  AuthorLimit { per_author: query.per_author, authors: Map.of(offered, it => (it.post, it.author)) }
}

// Whether each of that side's picks is the first post in `order` that fits below the higher ones.
spec fn picks_in_order(page: Page, side: Side, order: [Text], limit: AuthorLimit) -> Bool {
  picks = page.lineup.picks
  every place, pick in picks {
    if pick.picker == side {
      draft.best_left(order, picks[..place], limit) == some(pick.post)
    }
  }
}
