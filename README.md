# Two Rankings in One Feed

An HTTP feed service that tells release managers whether a proposed ranking beats the current one.
Members post, follow and react. For a share of readers, the two rankings take turns picking each
page's posts, with a coin for who goes first in each round. Reactions are credited to the picker,
and a report gives wins, losses and ties by reader, with a sign test.

## Running it

    stet build
    MANAGER_NAME=boss MANAGER_PASSWORD='a long password' tmp/main

That adds the first manager, listens on 127.0.0.1:8080 and saves its data in data/. `HOST`, `PORT`
and `DATA` change those. In another shell, with curl and python3:

```sh
call() { curl -s -X "$2" "127.0.0.1:8080$3" -H "Authorization: Bearer $1" ${4:+--json "$4"}; }
field() { python3 -c "import json, sys; print(json.load(sys.stdin)$1)"; }
enter() {
  curl -s "127.0.0.1:8080$1" -d "name=$2&password=a+long+password" | field '["token"]'
}
boss=$(enter /login boss); ann=$(enter /join ann); bo=$(enter /join bo)

call $boss POST /rankings '{"name": "friends", "freshness": 1, "closeness": 3, "popularity": 1}'
trial=$(call $boss POST /trials '{"proposed": "friends", "percent": 100}' | field '["id"]')

post=$(call $bo POST /posts '{"text": "Hello"}' | field '["id"]')
call $ann PUT /following/bo
page=$(call $ann POST /pages | field '["id"]')
call $ann PUT /pages/$page/reactions/$post

call $boss GET /trials/$trial/report
```

## Routes

`POST /join` and `POST /login` take a `name` and a `password`, and return a bearer `token`, which
the rest need, apart from `GET /healthz`. Bodies are JSON. A write can be retried safely under an
`Idempotency-Key` header. A list that has `items` takes `?limit=` and `?from=`, which is the last
reply's `next`.

| For members | |
|-|-|
| `POST /posts` `{text}` | Posts |
| `GET /members/:name/posts` | Lists a member's posts, newest first |
| `PUT`, `DELETE /following/:name`, `GET /following` | Follows, unfollows and lists |
| `POST /pages?size=20&after=PAGE` | Serves a new page of 1 to 50 posts. `after` scrolls on from a page, without repeats. A short page is the end |
| `GET /pages/:id` | Shows a page again, with the same posts in the same order |
| `PUT /pages/:id/reactions/:post` | Reacts to a post on that page |
| `POST /logout` | Ends the session |

| For managers | |
|-|-|
| `POST /rankings` `{name, freshness, closeness, popularity}`, `GET /rankings` | Defines and lists rankings. Weights are 0 to 100 |
| `PUT /current-ranking` `{name}` | Chooses the ranking that feeds use. At first it's the built-in `newest` |
| `POST /trials` `{proposed, percent}`, `GET /trials` | Starts and lists trials. One runs at a time, for 1 to 100 percent of readers |
| `PUT /trials/:id/percent` `{percent}` | Widens a trial |
| `POST /trials/:id/end` | Ends a trial |
| `GET /trials/:id/report` | The report |
| `GET /trials/:id/readers` | Each reader's credits and outcome |
| `PUT`, `DELETE /managers/:name` | Appoints or dismisses a manager. Only the first manager can dismiss |

## Scores and reports

A post's score is the weighted sum of three signals, each from 0 to 1. Of equal scores, the newer
post comes first.

| Signal | Value |
|-|-|
| Freshness | 6 / (6 + the post's age in hours) |
| Closeness | n / (n + 5), where n is the reader's reactions to the author, plus 3 if the author follows them |
| Popularity | n / (n + 10), where n is the post's reactions |

A reader is a *win* if more of their reactions went to the proposed ranking, a *loss* if more went
to the current one, and otherwise a *tie*. `p_value` is the exact two-sided sign test of wins
against losses. `leader` is the ranking that more readers preferred, and `winner` is the leader if
`p_value` is under 0.05. Choose a trial's length beforehand: ending it as soon as a winner shows
makes a false one much likelier than 5%.

## What's proved, and what's only tested

Proved, taking the library's store and sign-in on trust:
- No saved page has a post twice, and its two pick counts differ by one at most. Each pick is the
  first post left in its picker's order, and a page is only short if an order has run out. Writing
  the saved page into the reply is only tested.
- A trial's share never shrinks, and a reader who is in at one share is in at every wider one. A page
  is marked as a trial's just when that trial is running and its reader is in it.
- A member has one reaction to a post at most, and it never changes. It's credited to the trial and
  the picker that are saved with the page that it names, which is one of that member's own.
- A reader who was served blended posts stays among the trial's readers. Given each reader's
  credits, each counts once as a win, a loss or a tie, and a winner is the ranking that more readers
  preferred. Counting those credits and writing the report are only tested.
- Posts, follows and reactions are only saved by the member whose they are.

Checked on every change, at run time: only managers change rankings and trials, one trial runs at
a time, a page isn't removed early, and the quotas in NOTES.md.

Only tested: the scores, finding a page's candidates and giving each side its own ranking's order,
scrolling, the fairness of the coins and of a trial's sample, the p-value, who may read what, and
what survives crashes, disk faults and simultaneous requests.

`slow/largest.py tmp/main` takes the built server to its quotas on posts, follows and pages. On four
cores, a page took about 5 ms for a reader who follows 5,000 members, and a report on 5,000 readers
about 9 ms. Pages are composed one at a time, as part of the change that saves them.
