// The steps from what `replay` claims to what a notice promises. Nothing here runs.
part of promises

// The notice is the record of this replay.
pub spec fn records(notice: Notice, replayed: Replay, before: History, proposal: Proposal) -> Bool {
  is_replay_of(replayed, before, proposal)
    and (notice.amendment, notice.day, notice.undone?.amendment)
      == (proposal.amendment, proposal.day, proposal.undoes)
    and notice.changes == proposal.changes
    and notice.later == replayed.later
}

pub proof fn spares_the_past(
  notice: Notice,
  replayed: Replay,
  before: History,
  proposal: Proposal,
) {
  require records(notice, replayed, before, proposal) and takes_off_just_that(notice, before)

  spec after = replayed.history
  claim keeps_days_before(notice.effective_day(), before, after)

  spec first = replayed.places.first()
  prove every it in before.entries[first..] { it.day >= notice.effective_day() }
  prove every it in after.entries[first..] { it.day >= notice.effective_day() }
  prove every day in 0..notice.effective_day() {
    after.count_by(day) <= first and before.count_by(day) <= first
  }

  prove every day in 0..notice.effective_day() { after.count_by(day) == before.count_by(day) }
}

pub proof fn past_stays_paid(notice: Notice, before: History, after: History) {
  require 0 <= notice.effective_day() < before.length
  require keeps_days_before(notice.effective_day(), before, after)
    and is_priced_right(notice, before, after)
  claim leaves_the_past_paid(notice, before)

  prove every it in notice.stretches { it.from >= 0 }
  prove every it in notice.stretches {
    it.was == before.terms_on(it.from) and it.now == after.terms_on(it.from)
  }

  prove every it in notice.stretches { it.until > notice.effective_day() or it.was == it.now }
  prove every end in 0..=notice.effective_day() { after.cost_until(end) == before.cost_until(end) }
  prove every end in notice.effective_day()..=after.length {
    after.cost_until(end) >= after.cost_until(notice.effective_day())
  }
}

pub proof fn replays_fairly(notice: Notice, replayed: Replay, before: History, proposal: Proposal) {
  require records(notice, replayed, before, proposal)

  spec after = replayed.history
  claim keeps_what_fits(notice, before, after, proposal.rulings, proposal.originals)
  claim alters_nothing_unseen(notice, before, after)
  claim replayed.later.all(it => not it.is_open())
    == has_each_ruling(notice, before, after, proposal.rulings, proposal.originals)

  prove every i, listed in notice.later {
    turn = turn_at(position_of(i, notice, before), before, proposal.rulings, proposal.originals)
    is_played(listed, turn, after, place_of(i, notice, before))
  }

  prove every i, listed in notice.later {
    turn = turn_at(position_of(i, notice, before), before, proposal.rulings, proposal.originals)
    listed.is_absorbed or is_kept_or_raised(listed, turn, after, place_of(i, notice, before))
  } by {
    spec turn =
      turn_at(position_of(i, notice, before), before, proposal.rulings, proposal.originals)
    keeps_or_raises(listed, turn, after, place_of(i, notice, before))
  }

  prove every i, listed in notice.later {
    turn = turn_at(position_of(i, notice, before), before, proposal.rulings, proposal.originals)
    terms = listed.outlook.judged_on(after.versions[place_of(i, notice, before)])
    listed.is_open() == (not listed.is_absorbed and needs_a_ruling(turn, terms, listed.outlook))
  }

  prove every i, listed in notice.later {
    at = place_of(i, notice, before)
    found = before.versions[position_of(i, notice, before)]
    listed.is_absorbed
      or alters_only_its_own(listed, found, after.versions[at], after.versions[at + 1])
  }
}

proof fn keeps_or_raises(listed: Review, turn: Turn, after: History, at: Int) {
  require is_played(listed, turn, after, at)
  claim listed.is_absorbed or is_kept_or_raised(listed, turn, after, at)
}

pub proof fn settles_everything(
  notice: Notice,
  replayed: Replay,
  before: History,
  proposal: Proposal,
) {
  require records(notice, replayed, before, proposal) and replayed.is_settled()

  spec after = replayed.history
  claim makes_its_changes(notice, before, after)
  claim drops_nothing(notice, before, after, proposal.rulings)
  claim ends_nothing_unseen(notice, before, after)

  prove every i, it in notice.later {
    is_accounted_for(
      it,
      after.entries,
      place_of(i, notice, before),
      proposal.rulings.get(position_of(i, notice, before)),
    )
  } by {
    accounts_for(
      it,
      after.entries,
      place_of(i, notice, before),
      proposal.rulings.get(position_of(i, notice, before)),
    )
  }

  prove every i, listed in notice.later {
    position = position_of(i, notice, before)
    at = place_of(i, notice, before)
    if before.entries[position].effect() is some(change)
        and listed.conflict?.decision is none
        and not listed.is_absorbed {
      change.ends_nothing_backdated(before.versions[position], after.versions[at])
    }
  } by {
    spec turn =
      turn_at(position_of(i, notice, before), before, proposal.rulings, proposal.originals)
    keeps_no_lapse(listed, turn, after, place_of(i, notice, before))
  }
}

proof fn accounts_for(listed: Review, entries: [Entry], at: Int, ruling: Ruling?) {
  require listed.is_recorded(entries, at)
  require if listed.is_absorbed { listed.conflict is none } else { is_ruled_by(listed, ruling) }
  claim listed.is_open() or is_accounted_for(listed, entries, at, ruling)
}

proof fn keeps_no_lapse(listed: Review, turn: Turn, after: History, at: Int) {
  require is_played(listed, turn, after, at)
  claim listed.is_absorbed
    or listed.conflict is not none
    or turn.ends_nothing_backdated(after.versions[at])
}
