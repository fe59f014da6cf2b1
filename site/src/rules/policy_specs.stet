// What `Policy.preview` claims of its result, and the lemma that proves it. Nothing here runs.
part of policy

// The notice is the policy's next, and has what's on the form.
spec fn follows_the_form(previewed: Preview, policy: Policy, draft: Draft) -> Bool {
  (notice, after) = (previewed.notice, previewed.replay.history)
  notice.amendment == policy.notices.size + 1
    and (notice.changes, notice.reported) == (draft.changes, draft.reported)
    and notice.reason == draft.reason.trim()
    and notice.undone?.amendment == draft.undoes
    and (if notice.is_reversal() { notice.undone?.day } else { policy.day_of(draft.effective) })
      == notice.day
    and 0 <= notice.effective_day() < policy.history.length
    and after.versions[0] == policy.history.versions[0]
    and after.latest().has_a_vehicle()
}

// Most promises hold even while a conflict is open, and the rest hold once it's settled. It's ready
// just when it's in order.
spec fn keeps_its_promises(
  previewed: Preview,
  policy: Policy,
  draft: Draft,
  originals: Originals,
) -> Bool {
  (notice, before, after) = (previewed.notice, policy.history, previewed.replay.history)
  rulings = draft.rulings
  takes_off_just_that(notice, before)
    and keeps_days_before(notice.effective_day(), before, after)
    and is_priced_right(notice, before, after)
    and charges_add_up(notice)
    and keeps_what_fits(notice, before, after, rulings, originals)
    and alters_nothing_unseen(notice, before, after)
    and adds_nobody_twice(notice, before, after)
    and previewed.is_ready()
      == is_in_order(notice, previewed.replay.own, before, after, rulings, originals)
    and (if previewed.replay.is_settled() {
      makes_its_changes(notice, before, after)
        and drops_nothing(notice, before, after, rulings)
        and ends_nothing_unseen(notice, before, after)
    })
    and if is_filed(before.entries, policy.notices) {
      charges_none_after_it(notice) and (follows_on(notice, policy.notices) or not draft.is_begun())
    }
}

// The promises that follow from the replay, and not from the pricing.
proof fn previews_truly(previewed: Preview, policy: Policy, draft: Draft, proposal: Proposal) {
  spec (notice, replayed) = (previewed.notice, previewed.replay)
  spec (before, after) = (policy.history, replayed.history)
  spec (rulings, originals) = (draft.rulings, proposal.originals)

  require records(notice, replayed, before, proposal) and takes_off_just_that(notice, before)
  require identical(proposal.rulings, rulings) and notice.amendment == policy.notices.size + 1

  claim keeps_days_before(notice.effective_day(), before, after)
  claim keeps_what_fits(notice, before, after, rulings, originals)
  claim alters_nothing_unseen(notice, before, after)
  claim previewed.is_ready() == is_in_order(notice, replayed.own, before, after, rulings, originals)
  claim if replayed.is_settled() {
    makes_its_changes(notice, before, after)
      and drops_nothing(notice, before, after, rulings)
      and ends_nothing_unseen(notice, before, after)
  }

  // The table of charges has a line for each of these amendments, so each needs a notice.
  claim if is_filed(before.entries, policy.notices) {
    (every it in before.entries { 1 <= it.amendment <= notice.amendment })
      and (every it in after.entries { 1 <= it.amendment <= notice.amendment })
  }

  spares_the_past(notice, replayed, before, proposal)
  replays_fairly(notice, replayed, before, proposal)
  prove own_place(notice, before) == replayed.first_own
  prove replayed.own.all(it => it.conflict is none)
    == fits_its_place(notice, replayed.own, before, after)
  if replayed.is_settled() { settles_everything(notice, replayed, before, proposal) }
}
