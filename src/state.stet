// The stored data, and the rules that it follows. Each change is synced to a log on disk before its
// response is sent.
import server/private_rows { Private }
import server/saved_state { Tx }
import server/store
import ./draft { Lineup, Side }
import ./enrollment { Percent }
import ./ranking { Ranking }

// A manager has this role or a higher one, and other members have 0.
pub const manager_role = 1

pub type MemberId = Text

// Ids come from `tx.new_id()`, so a later one sorts after an earlier one.
pub type PostId = Text
pub type PageId = Text
pub type TrialId = Text

pub type PostText = Text where 1 <= it.size <= 4_000
pub data Post { author: MemberId, text: PostText, posted_at: Moment }
pub data PostIndexes { author: store.Index<MemberId> }

pub PostIndexes is store.Indexes<PostId, Post> {
  fn add_keys(edit self, _id: PostId, post: Post) { @author.add(post.author) }
}

pub type RankingName = Text where 1 <= it.size <= 100

// The ranking that's there before managers have defined any. It isn't in the table.
pub const built_in_name: RankingName = "newest"
const built_in = Ranking { freshness: 100, closeness: 0, popularity: 0 }

pub data Trial {
  current: RankingName,
  proposed: RankingName,
  percent: Percent,
  started_at: Moment,
  ended_at: Moment?,
}

// A trial that's running has this key, which no two may share.
const running_key = "running"
pub data TrialIndexes { status: store.Index<Text> }

pub TrialIndexes is store.Indexes<TrialId, Trial> {
  fn add_keys(edit self, _id: TrialId, trial: Trial) {
    if trial.ended_at is none { @status.add_unique(running_key) }
  }
}

// A page as it was served. `previous` is the page that the reader scrolled on from.
// `trial` is none if the page wasn't blended, and then its pickers mean nothing.
pub data Page { served_at: Moment, previous: PageId?, trial: TrialId?, lineup: Lineup }

// How long a page is kept.
pub const page_lifetime = 7 * 24h

pub data PageIndexes { expires: store.Due }

pub PageIndexes is store.Indexes<(MemberId, PageId), Private<Page>> {
  fn add_keys(edit self, _key: (MemberId, PageId), page: Private<Page>) {
    @expires.add(page.read_for_index(@expires).served_at + page_lifetime)
  }
}

pub data Credit { trial: TrialId, side: Side }

// `author` is the post's, and `page` is where the reader saw it. `credit` is none if that page
// wasn't blended.
pub data Reaction { author: MemberId, page: PageId, credit: Credit? }

// Reactions are counted through these, so there's no total that could fall out of step with them.
pub data ReactionIndexes {
  post: store.Index<PostId>,
  reader_and_author: store.Index<(MemberId, MemberId)>,
  credit: store.Index<(TrialId, MemberId, Text)>,  // by trial, reader and the side's name
}

pub ReactionIndexes is store.Indexes<(MemberId, PostId), Reaction> {
  fn add_keys(edit self, key: (MemberId, PostId), reaction: Reaction) {
    (reader, post) = key
    @post.add(post)
    @reader_and_author.add((reader, reaction.author))
    if reaction.credit is some(credit) { @credit.add((credit.trial, reader, credit.side.name)) }
  }
}

pub type State {
  pub posts: store.Table<PostId, Post, store.InMemory, PostIndexes> = store.Table(),

  // Since when a reader has followed an author, by reader and author.
  pub follows: store.Table<(MemberId, MemberId), Moment> = store.Table(),

  pub rankings: store.Table<RankingName, Ranking> = store.Table(),
  pub current_ranking: RankingName = built_in_name,
  pub trials: store.Table<TrialId, Trial, store.InMemory, TrialIndexes> = store.Table(),

  // When a trial first served a reader any posts, by trial and reader.
  pub participants: store.Table<(TrialId, MemberId), Moment> = store.Table(),

  // By reader and id. These far outnumber the other rows, so they're kept on disk.
  pub pages: store.Table<(MemberId, PageId), Private<Page>, store.OnDisk, PageIndexes> =
    store.Table(),

  // By reader and post, so that a member has one reaction to a post at most.
  pub reactions: store.Table<(MemberId, PostId), Reaction, store.InMemory, ReactionIndexes> =
    store.Table(),
}

pub State is store.Tables

pub const database = saved_state.Database<State>.new()

pub fn State.post(self, id: PostId) -> Post { @posts.get(id) else panic("a post is never removed") }

pub fn State.reactions_to(self, post: PostId) -> Size {
  Size(@reactions.count_by(it => it.post, post))
}

// How many of the reader's reactions that side has earned in the trial.
pub fn State.credited(self, trial: TrialId, reader: MemberId, side: Side) -> Size {
  Size(@reactions.count_by(it => it.credit, (trial, reader, side.name)))
}

pub fn State.has_ranking(self, name: RankingName) -> Bool {
  name == built_in_name or @rankings.has(name)
}

pub fn State.ranking(self, name: RankingName) -> Ranking {
  if name == built_in_name { return built_in }
  @rankings.get(name) else panic("a ranking that's in use exists")
}

pub fn State.running_trial(self) -> (TrialId, Trial)? { @trials.find(it => it.status, running_key) }

pub State is saved_state.Stored {
  keeps_members = true

  // This runs after every change, whichever route or job made it. If a rule is broken, nothing is
  // saved. Each rule has a test in state.tests.
  fn rules(before: State, after: State, edit tx: Tx) {
    // A new table won't compile until it's listed here.
    State {
      posts: _,
      follows: _,
      rankings: _,
      current_ranking: _,
      trials: _,
      participants: _,
      pages: _,
      reactions: _,
    } = after

    guard_posts(before, after, edit tx)
    guard_follows(before, after, edit tx)
    guard_rankings(before, after, edit tx)
    guard_trials(before, after, edit tx)
    guard_participants(before, after, edit tx)
    guard_pages(before, after, edit tx)
    guard_reactions(before, after, edit tx)
  }
}

fn guard_posts(before: State, after: State, edit tx: Tx) {
  only_added = after.posts.all_changes(before.posts, (_, old_post, new_post) => {
    old_post is none and new_post is some(post) and post.author == tx.user_id
  })

  tx.guard_rule("a post is added by its author, and never changes", only_added)

  within_quota = after.posts.all_new_values(
    before.posts,
    post => post.author,
    author => after.posts.count_by(it => it.author, author) <= 50_000,
  )

  tx.guard_rule(
    "a member has at most 50,000 posts",
    within_quota,
    message: "You have too many posts.",
  )
}

fn guard_follows(before: State, after: State, edit tx: Tx) {
  only_own = after.follows.all_changes(before.follows, ((reader, _), _, _) => reader == tx.user_id)
  tx.guard_rule("only a member chooses whom they follow", only_own)

  tx.guard_rule(
    "a member follows at most 5,000 others",
    after.follows.count_under(tx.user_id) <= 5_000,
    message: "You follow too many members.",
  )
}

fn guard_rankings(before: State, after: State, edit tx: Tx) {
  is_manager = tx.role >= manager_role
  only_added = after.rankings.all_changes(before.rankings, (_, old_ranking, _) => {
    old_ranking is none and is_manager
  })

  tx.guard_rule("a ranking is added by a manager, and never changes", only_added)

  tx.guard_rule(
    "only a manager changes the current ranking, and to one that exists",
    after.current_ranking == before.current_ranking
      or (is_manager and after.has_ranking(after.current_ranking)),
  )

  tx.guard_rule(
    "there are at most 10,000 rankings",
    after.rankings.size() <= 10_000,
    message: "There are too many rankings.",
  )
}

fn guard_trials(before: State, after: State, edit tx: Tx) {
  by_manager = after.trials.all_changes(before.trials, (_, _, _) => tx.role >= manager_role)
  tx.guard_rule("only a manager starts or changes a trial", by_manager)

  only_widened = after.trials.all_changes(before.trials, (_, old_trial, new_trial) => {
    was = old_trial else return true
    trial = new_trial else return false
    was.ended_at is none
      and trial.percent >= was.percent
      and trial == Trial { ..was, percent: trial.percent, ended_at: trial.ended_at }
  })

  tx.guard_rule("a trial is only widened or ended, and then never changes", only_widened)

  tx.guard_rule(
    "a running trial is against the current ranking",
    if after.running_trial() is some((_, trial)) {
      trial.current == after.current_ranking
    } else {
      true
    },
  )
}

fn guard_participants(before: State, after: State, edit tx: Tx) {
  only_added = after.participants.all_changes(before.participants, ((_, reader), old_row, _) => {
    old_row is none and reader == tx.user_id
  })

  tx.guard_rule("a reader joins a trial by their own request, and is never dropped", only_added)

  is_counted = after.pages.all_changes(before.pages, ((reader, _), _, new_page) => {
    page = inspect(new_page else return true)
    trial = page.trial else return true
    page.lineup.picks.is_empty() or after.participants.has((trial, reader))
  })

  tx.guard_rule("a reader who is served blended posts is in the trial's report", is_counted)
}

fn guard_pages(before: State, after: State, edit tx: Tx) {
  only_added = after.pages.all_changes(before.pages, ((reader, _), old_page, new_page) => {
    if new_page is some(page) {
      old_page is none and reader == tx.user_id and page.owner == reader
    } else {
      old_page is some(page) and tx.now >= inspect(page).served_at + page_lifetime
    }
  })

  tx.guard_rule("a page is added for its reader, and stays the same until it expires", only_added)

  tx.guard_rule(
    "a member has at most 10,000 pages",
    after.pages.count_under(tx.user_id) <= 10_000,
    message: "You have opened too many pages this week.",
  )
}

fn guard_reactions(before: State, after: State, edit tx: Tx) {
  only_added = after.reactions.all_changes(before.reactions, ((reader, _), old_reaction, _) => {
    old_reaction is none and reader == tx.user_id
  })

  tx.guard_rule("a reaction is added by its reader, and never changes", only_added)

  is_credited = after.reactions.all_changes(before.reactions, ((reader, post), _, new_reaction) => {
    reaction = new_reaction else return true
    page = inspect(before.pages.get((reader, reaction.page)) else return false)
    page.lineup.picks.any(pick => {
      pick.post == post
        and reaction.credit == page.trial.map(trial => Credit { trial, side: pick.picker })
    })
  })

  tx.guard_rule(
    "a reaction is credited to its post's picker on a page that its reader was served",
    is_credited,
  )

  tx.guard_rule(
    "a member has at most 250,000 reactions",
    after.reactions.count_under(tx.user_id) <= 250_000,
    message: "You have too many reactions.",
  )
}

// Only for the rules, which look at any reader's pages.
fn inspect(stored: Private<Page>) -> Page {
  stored.read(private_rows.read_as(stored.owner)) else panic("a page's owner can read it")
}
