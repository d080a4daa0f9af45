// Team-draft interleaving: two rankings fill a page as two captains choose teams. In each round a
// coin says who picks first, and each takes its best post that fits on the page.
import server/store

pub type Side = current | proposed

pub fn Side.other(self) -> Side {
  match self {
    :current => :proposed
    :proposed => :current
  }
}

// Returns who picks first in each round of a page of `size` posts. Readers react more to the top of
// a page, so a coin that favored one side would make false winners.
pub fn toss_coins(size: Size) -> List<Side> {
  // Each round has a draw of its own, from two values, and each side gets one of those.
  // - That the system's draws are even is only tested.
  claim size <= 2 * result.size <= size + 1
  claim before Random.below(values) { values == 2 }
  claim result
    == Random.below.calls.map(draw => if draw.result == 0 { Side.current } else { :proposed })

  List.filled_by(size.ceil_div(2), _ => Side.all[Random.below(2)])
}

pub data Pick { post: Text, picker: Side }

// A page's posts, from the top, and who picked each.
pub type Lineup { pub readonly picks: List<Pick> = [] }
  // No post appears twice.
  // allow(slow-guard): a page has a few dozen posts at most.
  claim every i in 0..@picks.size {
    every j in 0..i { @picks[i].post != @picks[j].post }
  }

  // The two sides' pick counts never differ by more than one.
  claim -1
    <= @picks.count(it => it.picker == :current) - @picks.count(it => it.picker == :proposed)
    <= 1

pub Lineup is store.Row

// Returns none if the post isn't on this page.
pub fn Lineup.picker_of(self, post: Str) -> Side? {
  claim (result is none) == every pick in @picks { pick.post != post }
  claim every pick in @picks {
    if pick.post == post { result == some(pick.picker) }
  }

  @picks.first_where(pick => pick.post == post)?.picker
}

pub spec fn is_taken(picks: [Pick], post: Str) -> Bool { picks.any(pick => pick.post == post) }

// The most posts that a page may have by one author, and who wrote each post on offer.
pub data AuthorLimit { per_author: Size, authors: Map<Text, Text> }

pub spec fn AuthorLimit.posts_by(self, author: Text?, picks: [Pick]) -> Int {
  picks.count(pick => @authors.get(pick.post) == author)
}

// Whether the post could be next on a page that has those picks.
pub spec fn AuthorLimit.fits(self, post: Str, picks: [Pick]) -> Bool {
  not is_taken(picks, post) and @posts_by(@authors.get(post), picks) < @per_author
}

fn AuthorLimit.allows(self, post: Str, picks: [Pick]) -> Bool {
  claim result == @fits(post, picks)

  author = @authors.get(post)
  picks.all(pick => pick.post != post)
    and picks.count(pick => @authors.get(pick.post) == author) < @per_author
}

pub spec fn best_left(order: [Text], picks: [Pick], limit: AuthorLimit) -> Text? {
  order.first_where(post => limit.fits(post, picks))
}

// Fills a page of `size` posts from two orders of the same posts, or as much of it as they can.
// `coins` says who picks first in each round of two picks. A side whose best post is over the limit
// keeps its turn, since taking posts out afterward would leave the sides uneven.
pub fn draft(
  current: [Text],
  proposed: [Text],
  size: Size,
  limit: AuthorLimit,
  coins: [Side],
) -> Lineup {
  require size <= 2 * coins.size

  // No author has more posts than the limit.
  claim every author: Text? { limit.posts_by(author, result.picks) <= limit.per_author }

  // The page is only short if one of the orders has nothing left that fits.
  claim result.picks.size <= size
  claim result.picks.size == size
    or current.all(post => not limit.fits(post, result.picks))
    or proposed.all(post => not limit.fits(post, result.picks))

  // Each pick is the first post in its picker's order that fits below those higher on the page.
  claim every place, pick in result.picks {
    order = if pick.picker == :current { current } else { proposed }
    best_left(order, result.picks[..place], limit) == some(pick.post)
  }

  // A limit that's as long as the page passes over nothing.
  claim if limit.per_author >= size {
    every place, pick in result.picks {
      order = if pick.picker == :current { current } else { proposed }
      order.first_where(post => not is_taken(result.picks[..place], post)) == some(pick.post)
    }
  }

  // A round's coin says who picks first, and then the other side picks.
  claim every place, pick in result.picks { (pick.picker == coins[place / 2]) == (place % 2 == 0) }

  // A post that doesn't fit never will, so each side goes down its order just once.
  var picks = List<Pick>(), passed = [0, 0]
  while picks.size < size {
    invariant picks.count(it => it.picker == :current) - picks.count(it => it.picker == :proposed)
      == if picks.size % 2 == 0 { 0 } else if coins[picks.size / 2] == :current { 1 } else { -1 }
    invariant every author: Text? { limit.posts_by(author, picks) <= limit.per_author }
    invariant 0 <= passed[0] <= current.size and 0 <= passed[1] <= proposed.size
    invariant every i in 0..passed[0] { not limit.fits(current[i], picks) }
    invariant every i in 0..passed[1] { not limit.fits(proposed[i], picks) }

    opener = coins[picks.size / 2]
    picker = if picks.size % 2 == 0 { opener } else { opener.other() }
    order = match picker {
      :current => current
      :proposed => proposed
    }

    edit at = passed[Int(picker)]
    at += order[at..].find_where(post => limit.allows(post, picks)) else break
    picks.push(Pick { post: order[at], picker })
  }

  Lineup { picks }
}
