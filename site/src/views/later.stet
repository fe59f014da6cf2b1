// The later amendments as they were replayed, with a choice to make for each conflict.
import icons { Icon }
import ../desk
import ../rules/agenda { Group }
import ../rules/history { Entry }
import ../rules/replay { Replay }
import ../rules/review { Conflict }
import ../rules/terms { Terms }
import ../rules/vacancy { is_waiting }
import ../wording
import ./phrases { PhraseLines }

pub view LaterAmendments(replay: Replay) {
  <section class="panel" id="later">
    <header>
      <h3>"Later amendments"</h3>
      <p>
        if replay.later.is_empty() {
          "There are none after this date, so nothing needs replaying."
        } else if desk.draft.undoes is some(number) {
          "Each is replayed without amendment {number}, in order."
        } else {
          "Each is replayed on top of the new one, in order."
        }
      </p>
    </header>
    for group in agenda.groups(replay) key group.amendment {
      <Amendment group={group} replay={replay}/>
    }
  </section>
}

view Amendment(group: Group, replay: Replay) {
  live is_open = desk.has_open_conflict(group.amendment)

  <article class="amendment">
    <span class="pin" class.conflict={@is_open}>"{group.amendment}"</span>
    <header>
      <h4>{wording.heading(desk.policy.notices[group.amendment - 1])}</h4>
      <span class="muted">{wording.long_day(desk.policy, group.day)}</span>
      if @is_open {
        <span class="badge danger">"Needs a decision"</span>
      } else if group.reviews.any(it => it.conflict is not none) {
        <span class="badge primary">"Settled"</span>
      } else {
        <span class="badge success">"No conflict"</span>
      }
    </header>
    for i, review in group.reviews key i {
      if is_waiting(replay.later, group.start + i) {
        <p class="kept muted">
          <Icon name={icons.corner_left_down}/>
          "{wording.in_full(review.entry.as_shown())}, which waits for the decision below"
        </p>
      } else if review.conflict is some(conflict) {
        <Choices
          position={replay.places.position(group.start + i)}
          entry={review.entry}
          conflict={conflict}
          terms={agenda.terms_met_by(replay, group.start + i)}
        />
      } else if review.is_absorbed {
        <p class="kept muted">
          <Icon name={icons.corner_left_up}/>
          "{wording.in_full(review.entry.as_shown())}, a further part of the same change"
        </p>
      } else {
        <Kept entry={review.entry}/>
      }
    }
  </article>
}

view Kept(entry: Entry) {
  if entry.effect() is some(change) {
    <p class="kept"><Icon name={icons.check} class="success"/>{wording.in_full(change)}</p>
  } else {
    <p class="kept muted">
      <Icon name={icons.minus}/>
      {wording.standing(entry)}
    </p>
  }
}

view Choices(position: Int, entry: Entry, conflict: Conflict, terms: Terms) {
  live title = wording.in_full(conflict.change)

  <div
    id="conflict-{position}"
    class="clash"
    class.open={conflict.decision is none}
    role="radiogroup"
    aria-label={@title}
  >
    <Icon name={if conflict.decision is none { icons.triangle_alert } else { icons.check }}/>
    <p><b>"{@title}."</b> " {wording.grounds(conflict, entry)}"</p>
    <div class="choices">
      for i, decision in conflict.choices key i {
        <label>
          <input
            type="radio"
            name="ruling-{position}"
            id="ruling-{position}-{i}"
            checked={conflict.decision == decision}
            on.change={desk.rule(position, conflict.ruling(decision))}
          />
          <span>
            <PhraseLines phrase={wording.decision(decision, conflict.problem)}/>
            if decision is :restore(original) and original.change.would_end(terms) is some(lapse) {
              <small class="warning">{wording.if_restored(lapse)}</small>
            }
          </span>
        </label>
      }
    </div>
  </div>
}
