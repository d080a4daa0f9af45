# Two Rankings in One Feed

This is an HTTP feed service that tells release managers whether a proposed way of ranking posts
beats the current one. Members post, follow each other and react to posts. In a *trial*, some of
them get pages on which the two rankings take turns picking posts, with a coin for who goes first in
each round. Each reaction is credited to the ranking that picked the post, and a report says how
many readers preferred each ranking, and whether that could be chance. A trial that has a *plan*
runs by itself, and gets one final verdict.

## Running a trial

Build the server and start it:

    stet build
    MANAGER_NAME=boss MANAGER_PASSWORD='a long password' tmp/main

That adds the first manager, listens on 127.0.0.1:8080 and saves its data in data/. `HOST`, `PORT`
and `DATA` change those.

Then run this in another shell. It needs curl, python3 and a server with no data yet. It tries a
ranking that favors friends against the built-in `newest`, on six readers who all like their
friend's post.

```sh
call() {
  curl -s -X "$2" "127.0.0.1:8080$3" -H "Authorization: Bearer $1" \
    -H 'Content-Type: application/json' -d "$4"
}
field() { python3 -c "import json, sys; print(json.load(sys.stdin)$1)"; }
enter() { curl -s "127.0.0.1:8080$1" -d "name=$2&password=a+long+password" | field '["token"]'; }

boss=$(enter /login boss); bo=$(enter /join bo); cy=$(enter /join cy)
liked=$(call $bo POST /posts '{"text": "From a friend"}' | field '["id"]')
call $cy POST /posts '{"text": "A newer post"}' > /dev/null

call $boss POST /rankings \
  '{"name": "friends", "freshness": 1, "closeness": 3, "popularity": 1}' > /dev/null
trial=$(call $boss POST /trials '{"proposed": "friends", "percent": 100, "plan": {"seconds": 10}}' |
  field '["id"]')

for name in ann di ed flo gus hal; do
  reader=$(enter /join $name)
  call $reader PUT /following/bo; call $reader PUT /following/cy; call $bo PUT /following/$name
  page=$(call $reader POST /pages | field '["id"]')
  call $reader PUT /pages/$page/reactions/$liked
done

sleep 12
report=$(call $boss GET /trials/$trial/report)
for name in wins losses p_value result; do
  echo "$name: $(echo "$report" | field "['trial']['verdict']['$name']")"
done
```

Once the trial's ten seconds are up, it prints the verdict. All six readers preferred the proposed
ranking, and a split that uneven comes by chance only 3% of the time, so it wins.

```text
wins: 6
losses: 0
p_value: 0.03125
result: proposed
```

## Routes

`POST /join` and `POST /login` take a `name` and a `password`, as a form or as JSON. They return a
bearer `token`, which the other routes need, apart from `GET /healthz`. Other bodies are JSON. A
write that has an `Idempotency-Key` header can be retried safely for a day, and after that it's
carried out again. A list that has `items` takes `?limit=` and `?from=`, which is the last reply's
`next`. NOTES.md has the quotas and the smaller rules.

| For members | |
|-|-|
| `POST /posts` `{text}` | Posts |
| `GET /members/:name/posts` | Lists a member's posts, newest first |
| `PUT`, `DELETE /following/:name`, `GET /following` | Follows, unfollows and lists |
| `POST /pages?size=20&per_author=2&after=PAGE` | Serves a new page of 1 to 50 posts. `per_author` limits its posts by any one author. `after` scrolls on from a page, without repeats. An empty page is the end, and without `per_author` so is a short one |
| `GET /pages/:id` | Shows a page again, with the same posts in the same order |
| `PUT /pages/:id/reactions/:post` | Reacts to a post on that page |
| `POST /logout` | Ends the session |

| For managers | |
|-|-|
| `POST /rankings` `{name, freshness, closeness, popularity}`, `GET /rankings` | Defines and lists rankings. Weights are 0 to 100 |
| `PUT /current-ranking` `{name}` | Chooses the ranking that feeds use. At first it's the built-in `newest` |
| `POST /trials` `{proposed, percent, plan}`, `GET /trials` | Starts and lists trials. One runs at a time, for 1 to 100 percent of readers. `plan` is optional |
| `PUT /trials/:id/percent` `{percent}` | Widens a trial |
| `POST /trials/:id/end` | Ends a trial, and stops its plan |
| `GET /trials/:id/report` | The report |
| `GET /trials/:id/readers` | Each reader's credits and outcome |
| `GET /managers` | Lists the managers as `{id, name, first}`, in the order that they joined. Only the first manager can |
| `PUT`, `DELETE /managers/:name` | Appoints or dismisses a manager. Only the first manager can |

## Pages and scrolls

A page is chosen from the posts *on offer*. Those are the 500 newest by the members whom the reader
follows, less any that the reader has reacted to or was shown earlier in the scroll. An older post
is never on offer, even if the page is short.

`per_author` is optional, and from 1 to 50. A post whose author already has that many higher on the
page is passed over, and the posts below move up, until the page is full or none on offer fits. In a
trial, a ranking whose post is passed over keeps its turn, and picks its best post that fits.

The limit is for that one page. Each page of a scroll counts afresh, and may have another limit or
none. A post that was passed over can't be reacted to on that page. It's still on offer further down
the scroll, unless new posts push it out of the 500. **So with `per_author`, a short page may have
more after it, and only an empty one is the end.**

Limited scrolls use up a member's quota of 10,000 saved pages fast. If one author fills the feed, a
scroll with `per_author=1` takes 501 pages.

## Scores and reports

A post's score is the weighted sum of three signals, each from 0 to 1. Of equal scores, the newer
post comes first. Each signal is rounded to millionths, so two scores that are equal by this table
may not tie.

| Signal | Value |
|-|-|
| Freshness | 6 / (6 + the post's age in hours) |
| Closeness | n / (n + 5), where n is the reader's reactions to the author, plus 3 if the author follows them |
| Popularity | n / (n + 10), where n is the post's reactions |

A reader is a *win* if more of their reactions went to the proposed ranking, a *loss* if more went
to the current one, and otherwise a *tie*. `p_value` is the exact two-sided sign test of wins
against losses. `leader` is the ranking that more readers preferred, and `winner` is the leader if
`p_value` is under 0.05. `preference` says by how much: its `share` is wins / (wins + losses), and
`low` and `high` are that share's exact (Clopper-Pearson) 95% interval. It's null with no wins or
losses.

**Each account is a vote,** and anyone may join. So one person with six accounts can decide a small
trial.

**Posts that a reader didn't react to come back on each new scroll,** and that can turn a verdict.
An app avoids it by naming the reader's last page in `after`.

**A report can move for up to 7 days after its trial ends,** since a reaction on one of the trial's
pages counts until that page expires.

## Planned trials

**Ship on a planned trial's verdict,** and not on the report's `winner`. The report is live, and
stopping as soon as it shows a winner makes a false one much likelier than 5%. A plan is fixed at
the start, and its verdict never changes.

This one starts at 10 percent, widens to 50 after a day, ends after two weeks and waits a day for
reactions. If `friends` has won, with at least 200 votes cast, it becomes the current ranking.

```sh
call $boss POST /trials '{"proposed": "friends", "percent": 10, "plan": {
  "seconds": 1209600, "steps": [{"at": 86400, "percent": 50}],
  "grace": 86400, "min_votes": 200, "adopt": true}}'
```

| Field | Meaning |
|-|-|
| `seconds` | How long it runs: 1 to 7,776,000. Required |
| `steps` | Up to 10 of `{at, percent}`, each widening it `at` seconds after its start and before its end. Times and percents rise strictly, from above 0 and above the starting percent. Default empty |
| `grace` | Seconds to wait for reactions after the end: 0 to 604,800. Default 0 |
| `min_votes` | The fewest wins plus losses for a decision: 0 to 1,000,000. Default 0 |
| `adopt` | Whether a winning proposal becomes current. Default false |

You can still widen by hand, and a step that you've overtaken does nothing. Until the verdict,
starting another trial or setting the current ranking gets 409. Its error is `trial_running`, or in
the grace `awaiting_verdict`, with the verdict's time in the message. If the server is down, what
came due happens at its next start, with the planned times.

Wherever a trial is shown it has `plan` and `verdict`, each null if there's none. The verdict comes
`grace` seconds after the end. It has `decided_at`, `result`, `adopted`, and the report's `readers`,
`wins`, `losses`, `ties`, `p_value` and `preference` as they were then. Later reactions only move
the report. `result` is the first of these that fits:

| Result | When |
|-|-|
| `stopped` | A manager ended the trial before the verdict's time, even in the grace. That decides at once |
| `too_few` | Wins plus losses are under `min_votes` |
| `proposed`, `current` | That ranking is the winner |
| `inconclusive` | Neither is |

The proposal is adopted just when `adopt` is true, the result is `proposed`, and whoever started the
trial is a manager at the verdict's time.

## Changing a first manager's password

Restart the server with their name and the new `MANAGER_PASSWORD`. That ends all of their sessions,
and keeps their id, rights, plans and appointments. A password that's the same, missing, or one that
joining would refuse changes nothing, so check that the new one logs in. Naming any other member
changes nothing about them.

## Memory and disk

Posts' texts, pages and the replies that are kept for retries are on disk, so the length of a post
makes no difference to memory. `STET_MEMORY=256M` is enough for three members to fill their quotas
with the longest posts, and for everyone else to carry on.

Enough accounts can still fill any server, since each of these takes a little memory for good.
Together they may have 30% of `STET_MEMORY` less 4 MB, and a little more above 256 MB. That's 10 MB
of 48, 72 of 256 and 399 of 1,024. The rest is for the disk tables' caches, which grow as pages are
served, and for the program and its requests. The server counts the rows, so it's full at the same
point after a restart. `slow/capacity.py` tries one kind at a time, beside 5,000 members.

| What takes memory | Bytes each | About how many fill 256 MB |
|-|-|-|
| Members, each with one session | 950 | 80,000 |
| Posts, of any length, for each one's author, id and time | 60 | 1,200,000, which is 24 members' quotas |
| Follows | 50 | 1,400,000, which is 280 quotas |
| Reactions | 500 | 140,000, which is less than one quota |
| A reader in a trial, for each trial | 100 | |

So 50,000 members who each follow one other and are in a trial leave room for 41,000 reactions.
Rankings, trials and a member's further sessions are in memory too, but aren't counted, so allow
more if members have many sessions.

Once it's full, posting, following and reacting get 507, so a running trial loses those reactions,
and joining gets 503. Pages, reports, unfollowing and ending a trial still work, and a plan still
finishes. So does logging in, though under 112 MB it can get 503, as no memory is kept for its hash.
Restart with a higher `STET_MEMORY` to make room.

A trial's reader whom there's no room to count gets the current ranking's plain page, which earns no
credit and doesn't put them in the report. They're still in the trial, and get blended pages once
there's room. Readers who are counted already keep getting blended pages.

Each saved page takes a few bytes too, until it expires. If pages outrun the memory that's left,
they wait, and get 503 after two seconds. The slowest that they go is one a second for the whole
server, with up to 60 saved up. On a full server, pages of 50 began to be held up after about
500,000 at 48 MB and 700,000 at 256 MB. At 48 MB, showing 50 of the longest posts could get 503 by
then.

**On a full disk, writes get 507,** even new pages and ending a trial. A plan waits until there's
room, and keeps its planned times.

## Upgrading

Take a backup first, because the first start changes the data. A build from before plans, from
before posts were kept on disk, or from before the memory limit above won't open it again.

- **If the old build had no memory limit,** it took two to four times as many rows. Raise
  `STET_MEMORY` first if the data is past the figures above. Otherwise it opens, but as a full
  server, and its pages are soon slowed.
- **If it couldn't change a first manager's password,** the first start ends the named first
  manager's sessions once.
- **If it kept posts in memory,** the first start moves them to disk, and needs no more memory than
  that build had. For a full 256 MB that took 2 s with the longest posts, and 10 s with the
  shortest.

## What's proved, and what's only tested

A rule that's *proved* holds for every input, and `stet prove` checks that. One that's *only tested*
has held in the cases that `stet test --scripts` and the scripts in slow/ try. The main promises are
proved: no page has a post twice, the rankings' pick counts differ by one at most, widening a trial
keeps everyone in it, and a reaction is credited once, to the ranking that picked the post. The
scores, the p-value, and what survives crashes, disk faults and simultaneous requests are only
tested.

The proofs take the library's store and sign-in on trust. Those about what's saved cover every route
and job. Those about a reply stop at the function that its handler calls, so reading the request,
passing it to that function and sending the result are only tested. So is writing a reply as JSON.
For `POST /pages`, the proofs also cover its handler and its JSON, but not reading `size`,
`per_author` and `after` from the URL, or their defaults.

### Pages
These are proved:
- No saved page has a post twice, and its two pick counts differ by one at most.
- Each pick is the best-scoring post left on offer that fits `per_author`, by its picker's own
  ranking, or by the current one outside a trial.
- A page has no more posts by one author than `per_author`.
- A page is only short if no other post on offer would fit, and only empty if none is on offer. If
  `per_author` is at least `size`, a short page has every post on offer.
- Each round has its own random draw from two values, which decides who picks first.
- A reply that shows a page, new or again, has just the saved page's posts, in its order, each with
  its saved text.
- A request for a new page gets the page that it saved, if the store hands back the page id that it
  was given.
- A page that's 7 days old isn't shown, and takes no reaction.

These are only tested:
- The posts on offer, their authors, their scores and a ranking's weights are found correctly. The
  rules above rest on that. src/model.tests compares them with a plain model, on pages of up to 50.
- The store hands back that id, a retry gets the first request's page, and a valid request for a new
  page isn't refused.
- If nothing else changes, scrolling to an empty page shows every post on offer once
  (src/per_author.tests).
- The draws are even. test/coins.stet measures 62,500 rounds on the built server, and fails if a
  side leads more than 51.2% of them, or 56% at any one place on the page.

### Posts, memory and disk
These are proved:
- A new post goes into its author's timeline, which feeds and lists are made from. Nothing is
  removed from a timeline, or added without a post of that author and time.
- Once the rows have had their share of memory, no member's request adds to what's counted for them.

These are only tested:
- A post is saved with the text that was sent, and posts from an earlier build's data get into the
  timelines too.
- Posts' texts take no memory. test/memory.stet sends the server more text than it has memory for.
  `slow/memory.py tmp/main` fills three quotas in 256 MB, and given an earlier build too, upgrades
  from that one when it's full.
- The share is set at each start, each member is counted, and the bytes in the table are about
  right.
- A server whose memory or disk is full does what's said above. `slow/full_server.py tmp/main` fills
  48 MB, or 256 MB with `large`, and keeps it busy for two minutes. test/full_server.py is a shorter
  run. The full disk is a simulated one.

### Trials
These are proved:
- A trial's share never shrinks, a reader who is in at one share is in at every wider one, and
  everyone whom a trial has counted is still within its share.
- A page is only marked as a trial's when that trial is running and its reader is in it. It always
  is then, unless they aren't counted yet and there's no room.

These are only tested:
- The server tells correctly whether there's room to count a reader.
- A share of n percent has about that many readers.
- A manager's valid request to start, widen or end a trial is carried out.

### Reactions and reports
These are proved:
- A member has one reaction to a post at most, and it never changes. It's credited to the trial and
  the picker that are saved with the page that it names, which is one of that member's own. They can
  react to any post on such a page until it expires, within their quota and while the server has
  room.
- A reader who was served blended posts, or has a credited reaction, is among the trial's readers
  for good. Its report counts each of them once, as a win, a loss or a tie by their saved reactions,
  and its totals are the sums of those reactions.
- A report names a winner just when more readers preferred that ranking and the p-value of its wins
  and losses is under 0.05. A lead of one reader never wins.

These are only tested:
- The list of a trial's readers, the preference's numbers and the p-value are right.
- Equal rankings make a winner less than 5% of the time.

### Plans and verdicts
These are proved:
- A saved plan or verdict never changes.
- A plan only widens its trial, to a step that's due. No page is blended from the planned end on, or
  served before a step that's due has been taken.
- Unless a manager stops it before its verdict's time, a trial's end and verdict have exactly the
  planned times, and its result follows from its counts and `min_votes`.
- A planned trial's count of wins and losses keeps in step with its readers' saved reactions, and
  the verdict uses that count. No reaction made after a verdict's time gets into it.
- A plan only changes the current ranking together with a new verdict, if it says to adopt, and its
  proposal won a full run. When a verdict is reached, such a winner is adopted just if the trial's
  starter is a manager.

These are only tested:
- Appointing or dismissing can't get ahead of a late verdict.
- A bad plan is refused, and a trial is saved with the plan that was sent and who sent it.
- A verdict is shown as it was saved. src/plan_model.tests compares verdicts with a plain model.
- While the disk has room, a plan goes on with no request, within 2 seconds. `slow/full_plan.py
  tmp/main` tries that with memory full, where each step, the end and the verdict showed within
  30 ms.

### Who may do and see what
These are proved:
- Posts, follows and reactions are only saved by the member whose they are. Only a manager or a plan
  changes rankings and trials.
- Every route for rankings, trials and reports checks the caller's role.
- `GET /pages/:id` only shows the caller's own page, and its reply or refusal is the same whatever
  pages others have.
- Given a page's id, time and posts, the reply that shows it is the same whoever picked the posts,
  whatever trials there are, and whoever was credited with reactions.

These are only tested:
- The role that those routes ask for is a manager's.
- No other reply to a reader tells of a trial, a plan, a picker or someone else's page
  (src/privacy.tests).
- `GET /managers` has just those who have a manager's rights, and is only for the first manager.
- A restart replaces a first manager's password and ends their sessions, and does so for nobody
  else.

The posts' order isn't hidden, and nor is how long a reply takes. A reader who opens several pages
and sees them shuffled can guess that they're in a trial. While `newest` is current, and unless the
clock was set back, one post that's above a newer one shows it, and shows that the proposed ranking
picked it.

### Checked as the server runs
These aren't proved, but the server checks them on every change:
- One trial at a time runs or awaits its verdict, and it's against the current ranking.
- A page isn't removed early.
- Only the first manager appoints or dismisses.
- Nobody goes past the quotas in NOTES.md.

## Speed

`slow/largest.py tmp/main` takes the built server to its quotas on posts, follows and pages. These
are medians on four cores, from that script and slow/memory.py, with the data in the system's file
cache. A page reads up to 50 posts from disk, so one that isn't cached waits for that too.

| Request | Time |
|-|-|
| A page of 50 of the longest posts, with 150,000 of those saved | 2 ms, or 4 ms with four clients at once |
| A page of 50, for a reader who follows 5,000 members | 7 to 11 ms |
| A page of that reader's longest scroll | 8 to 16 ms |
| A page of theirs with `per_author=1`, which passes over up to 499 posts | 8 to 9 ms |
| A report on 5,000 readers | 9 to 12 ms |

Pages are composed one at a time, as part of the change that saves them. In a run by hand, 200 busy
readers with full feeds got about 1,200 pages of the longest posts a second between them.
`GET /managers` looks at every member, and took 70 ms for 320,000.
