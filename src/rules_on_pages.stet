// The rules on saved pages, and on which readers a trial has counted. Their helpers follow, in
// order.
part of state

fn keep_page_rules(before: State, after: State, edit tx: Tx) {
  kept_pages = tx.keeps_rule(
    "a page is added for its reader, and is never edited",
    pages_stay(before, after, tx),
  )
  proved require kept_pages

  // A proof doesn't know that the job which removes pages is only given those that are due.
  tx.guard_rule(
    "a page is kept until it expires",
    after.pages.all_old_rows(
      before.pages,
      page => tx.now >= inspect(page).served_at + page_lifetime,
    ),
  )

  kept_enrolled = tx.keeps_rule(
    "a page is only blended for a reader in the running trial, and always once they're counted",
    pages_follow_enrollment(before, after),
  )
  proved require kept_enrolled

  kept_schedule = tx.keeps_rule(
    "a page isn't served until a plan has taken the steps and the end that are due",
    pages_follow_plan(before, after, tx),
  )
  proved require kept_schedule

  kept_counted = tx.keeps_rule(
    "a reader who is served blended posts is in the trial's report",
    served_readers_count(before, after),
  )
  proved require kept_counted

  kept_participants = tx.keeps_rule(
    "a reader joins a trial by their own request, and is never dropped",
    participants_stay(before, after, tx),
  )
  proved require kept_participants
}

fn pages_stay(before: State, after: State, tx: Tx) -> Bool {
  after.pages.all_changes(before.pages, ((reader, _), old_page, new_page) => {
    page = new_page else return true
    old_page is none and reader == tx.user_id and page.owner == reader
  })
}

fn pages_follow_enrollment(before: State, after: State) -> Bool {
  after.pages.all_changes(before.pages, ((reader, _), _, new_page) => {
    page = inspect(new_page else return true)
    (id, trial) = after.running_trial() else return page.trial is none
    if not enrollment.includes(id, trial.percent, reader) { return page.trial is none }
    page.trial == id or (page.trial is none and not after.participants.has((id, reader)))
  })
}

fn pages_follow_plan(before: State, after: State, tx: Tx) -> Bool {
  after.pages.all_changes(before.pages, (_, _, new_page) => {
    if new_page is none { return true }
    (_, trial) = after.running_trial() else return true
    plan = trial.plan else return true
    tx.now < trial.time_at(plan.seconds)
      and plan.steps.all(step => tx.now < trial.time_at(step.at) or trial.percent >= step.percent)
  })
}

fn served_readers_count(before: State, after: State) -> Bool {
  after.pages.all_changes(before.pages, ((reader, _), _, new_page) => {
    page = inspect(new_page else return true)
    trial = page.trial else return true
    page.lineup.picks.is_empty() or after.participants.has((trial, reader))
  })
}

fn participants_stay(before: State, after: State, tx: Tx) -> Bool {
  after.participants.all_changes(before.participants, ((_, reader), old_row, _) => {
    old_row is none and reader == tx.user_id
  })
}

// Only for the rules, which look at any reader's pages.
fn inspect(stored: Private<Page>) -> Page {
  stored.read(private_rows.read_as(stored.owner)) else panic("a page's owner can read it")
}
