// The stored data. Each change has to pass the rules in state_rules.stet, and is synced to a log on
// disk before its response is sent.
part state_rules, rules_on_members, rules_on_pages, rules_on_reactions, rules_on_trials

import server/members
import server/private_rows { Private }
import server/saved_state { Tx }
import server/store
import ./draft { Lineup, Side }
import ./enrollment
import ./ranking { Ranking }
import ./room
import ./trial { Trial }
import ./verdict { result_of }

// A manager has this role or a higher one, and other members have 0.
pub const manager_role = 1
pub const first_manager_role = 2

pub type MemberId = Text

pub fn is_a_manager(everyone: members.Members, id: MemberId?) -> Bool {
  id is some(known) and everyone.get(known) is some(member) and member.role >= manager_role
}

// The library has no count of members, and no index by role. This looks at them all, a few at a
// time, in the order that they joined.
pub fn for_each_member(everyone: members.Members, visit: fn(members.Member)) {
  var after = ""
  loop {
    part = everyone.list(after, 200)
    for member in part.items { visit(member) }
    after = part.next else return
  }
}

// Ids come from `tx.new_id()`, so a later one sorts after an earlier one.
pub type PostId = Text
pub type PageId = Text
pub type TrialId = Text

pub type PostText = Text where 1 <= it.size <= 4_000
pub data Post { author: MemberId, text: PostText, posted_at: Moment }

pub type RankingName = Text where 1 <= it.size <= 100

// The ranking that's there before managers have defined any. It isn't in the table.
pub const built_in_name: RankingName = "newest"
const built_in = Ranking { freshness: 100, closeness: 0, popularity: 0 }

// A trial has each of these keys while it applies, and no two may share one.
const running_key = "running"
const open_key = "open"
pub data TrialIndexes { status: store.Index<Text>, due: store.Due }

pub TrialIndexes is store.Indexes<TrialId, Trial> {
  fn add_keys(edit self, _id: TrialId, trial: Trial) {
    if trial.ended_at is none { @status.add_unique(running_key) }
    if trial.is_open() { @status.add_unique(open_key) }
    @due.add(trial.next_due())
  }
}

// How many of a trial's readers prefer the proposed ranking, and how many the current one.
pub data Votes { wins: Size = 0, losses: Size = 0 }

// A page as it was served. `previous` is the page that the reader scrolled on from.
// `trial` is none if the page wasn't blended, and then its pickers mean nothing.
pub data Page { served_at: Moment, previous: PageId?, trial: TrialId?, lineup: Lineup }

// How long a page is kept.
pub const page_lifetime = 7 * 24h

pub data PageIndexes { expires: store.Due }

pub PageIndexes is store.Indexes<(MemberId, PageId), Private<Page>> {
  fn add_keys(edit self, _key: (MemberId, PageId), page: Private<Page>) {
    @expires.add(page.read_for_index(@expires).served_at + page_lifetime)
  }
}

pub data Credit { trial: TrialId, side: Side }

// `author` is the post's, and `page` is where the reader saw it. `credit` is none if that page
// wasn't blended.
pub data Reaction { author: MemberId, page: PageId, credit: Credit? }

// Feeds and reports count reactions through these.
pub data ReactionIndexes {
  post: store.Index<PostId>,
  reader_and_author: store.Index<(MemberId, MemberId)>,
  credit: store.Index<(TrialId, MemberId, Text)>,  // by trial, reader and the side's name
}

pub ReactionIndexes is store.Indexes<(MemberId, PostId), Reaction> {
  fn add_keys(edit self, key: (MemberId, PostId), reaction: Reaction) {
    (reader, post) = key
    @post.add(post)
    @reader_and_author.add((reader, reaction.author))
    if reaction.credit is some(credit) { @credit.add((credit.trial, reader, credit.side.name)) }
  }
}

// room.stet keeps these. `bytes` is how much memory the rows may take, or none for no limit.
// `members` is how many there are, since the library doesn't say.
pub data Room { bytes: Size? = none, members: Size = 0 }

pub type State {
  // On disk, so that their texts take no memory.
  pub posts: store.Table<PostId, Post, store.OnDisk> = store.Table(),

  // When each post was made, by its author and id. It's all that choosing a page needs of posts.
  // An index of `posts` would be on disk too, and make that several times slower.
  pub timelines: store.Table<(MemberId, PostId), Moment> = store.Table(),

  // Since when a reader has followed an author, by reader and author.
  pub follows: store.Table<(MemberId, MemberId), Moment> = store.Table(),

  pub rankings: store.Table<RankingName, Ranking> = store.Table(),
  pub current_ranking: RankingName = built_in_name,
  pub trials: store.Table<TrialId, Trial, store.InMemory, TrialIndexes> = store.Table(),

  // When a trial first served a reader any posts, by trial and reader.
  pub participants: store.Table<(TrialId, MemberId), Moment> = store.Table(),

  // For each planned trial that has had a vote. A verdict is reached in one change, which has no
  // time to go through a million readers as a report does.
  pub votes: store.Table<TrialId, Votes> = store.Table(),

  // By reader and id. These far outnumber the other rows, so they're kept on disk.
  pub pages: store.Table<(MemberId, PageId), Private<Page>, store.OnDisk, PageIndexes> =
    store.Table(),

  // By reader and post, so that a member has one reaction to a post at most.
  pub reactions: store.Table<(MemberId, PostId), Reaction, store.InMemory, ReactionIndexes> =
    store.Table(),

  // A hash of the password that the settings last gave each first manager. The library has one too,
  // but only checks it for a request.
  pub first_passwords: store.Table<MemberId, Text> = store.Table(),

  pub room: Room = Room {},
}

pub State is store.Tables

pub const database = saved_state.Database<State>.new()

pub fn State.post(self, id: PostId) -> Post { @posts.get(id) else panic("a post is never removed") }

// What `reactions_to` finds through an index, counted from the rows themselves.
pub spec fn State.saved_reactions(self, post: PostId) -> Int {
  min(@reactions.contents().filter((key, _) => key.1 == post).size(), 1 << 50)
}

pub fn State.reactions_to(self, post: PostId) -> Size {
  claim result == @saved_reactions(post)

  Size(@reactions.count_by(it => it.post, post))
}

// What `credited` finds through an index, counted from the rows themselves.
pub spec fn State.saved_credits(self, trial: TrialId, reader: MemberId, side: Side) -> Int {
  min(@earned(trial, reader, side).size(), 1 << 50)  // The store counts no higher.
}

pub spec fn State.earned(
  self,
  trial: TrialId,
  reader: MemberId,
  side: Side,
) -> SpecMap<(MemberId, PostId), Reaction> {
  @reactions.contents().filter((key, reaction) => {
    key.0 == reader and reaction.credit == Credit { trial, side }
  })
}

// How many more of the reader's saved reactions went to the proposed ranking than to the current.
pub spec fn State.lead(self, trial: TrialId, reader: MemberId) -> Int {
  @saved_credits(trial, reader, :proposed) - @saved_credits(trial, reader, :current)
}

// How many of the reader's reactions that side has earned in the trial.
pub fn State.credited(self, trial: TrialId, reader: MemberId, side: Side) -> Size {
  claim result == @saved_credits(trial, reader, side)

  Size(@reactions.count_by(it => it.credit, (trial, reader, side.name)))
}

pub fn State.votes_in(self, trial: TrialId) -> Votes { @votes.get(trial) else Votes {} }

pub fn State.has_ranking(self, name: RankingName) -> Bool {
  name == built_in_name or @rankings.has(name)
}

pub fn State.ranking(self, name: RankingName) -> Ranking {
  if name == built_in_name { return built_in }
  @rankings.get(name) else panic("a ranking that's in use exists")
}

pub fn State.running_trial(self) -> (TrialId, Trial)? {
  // It finds a trial that hasn't ended, unless they all have.
  claim if result is some((id, trial)) {
    @trials.row(id) == trial and trial.ended_at is none
  } else {
    every id: TrialId {
      if @trials.row(id) is some(trial) { trial.ended_at is not none }
    }
  }

  @trials.find(it => it.status, running_key)
}

pub fn State.open_trial(self) -> (TrialId, Trial)? {
  // It finds a trial that's open, unless none is.
  claim if result is some((id, trial)) {
    @trials.row(id) == trial and trial.is_open()
  } else {
    every id: TrialId {
      if @trials.row(id) is some(trial) { not trial.is_open() }
    }
  }

  @trials.find(it => it.status, open_key)
}

// A running trial has taken its plan's steps that are due, and its end is still to come.
pub spec fn State.is_on_schedule(self, now: Moment) -> Bool {
  (_, trial) = @running_trial() else return true
  plan = trial.plan else return true
  now < trial.time_at(plan.seconds)
    and plan.steps.all(step => now < trial.time_at(step.at) or trial.percent >= step.percent)
}

// For claims, which may look at any reader's page.
pub spec fn State.saved_page(self, reader: MemberId, id: PageId) -> Page? {
  stored = try @pages.row((reader, id))
  stored.read(private_rows.read_as(reader))
}

pub spec fn State.unexpired_page(self, reader: MemberId, id: PageId, now: Moment) -> Page? {
  page = try @saved_page(reader, id)
  if now < page.served_at + 7 * 24h { page } else { none }
}
