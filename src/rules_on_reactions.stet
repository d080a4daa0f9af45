// The rules on reactions and their credits. Their helpers follow, in order.
part of state

fn keep_reaction_rules(before: State, after: State, edit tx: Tx) {
  kept_reactions = tx.keeps_rule(
    "a reaction is added by its reader, and never changes",
    reactions_stay(before, after, tx),
  )
  proved require kept_reactions

  kept_credits = tx.keeps_rule(
    "a reaction is credited to its post's picker on a page that its reader was served",
    credits_match_pages(before, after),
  )
  proved require kept_credits

  kept_deadline = tx.keeps_rule(
    "a reaction is made before its page expires",
    reactions_are_in_time(before, after, tx),
  )
  proved require kept_deadline

  kept_cutoff = tx.keeps_rule(
    "a reaction isn't saved until a verdict that's due has been reached",
    after.reactions.all_changes(before.reactions, (_, _, _) => not owes_verdict(after, tx.now)),
  )
  proved require kept_cutoff
}

fn reactions_stay(before: State, after: State, tx: Tx) -> Bool {
  after.reactions.all_changes(before.reactions, ((reader, _), old_reaction, _) => {
    old_reaction is none and reader == tx.user_id
  })
}

fn credits_match_pages(before: State, after: State) -> Bool {
  after.reactions.all_changes(before.reactions, ((reader, post), _, new_reaction) => {
    reaction = new_reaction else return true
    page = inspect(before.pages.get((reader, reaction.page)) else return false)
    page.lineup.picks.any(pick => {
      pick.post == post
        and reaction.credit == page.trial.map(trial => Credit { trial, side: pick.picker })
    })
  })
}

fn reactions_are_in_time(before: State, after: State, tx: Tx) -> Bool {
  after.reactions.all_changes(before.reactions, ((reader, _), _, new_reaction) => {
    reaction = new_reaction else return true
    page = inspect(before.pages.get((reader, reaction.page)) else return false)
    tx.now < page.served_at + page_lifetime
  })
}

fn owes_verdict(state: State, now: Moment) -> Bool {
  (_, trial) = state.open_trial() else return false
  plan = trial.plan else return false
  trial.verdict is none and trial.time_at(plan.seconds + plan.grace) <= now
}
