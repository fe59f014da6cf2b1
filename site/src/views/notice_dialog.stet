// The change notice as a letter, to read before it's issued and to print afterward.
import icons { Icon }
import locale
import widgets/dialog
import widgets/toasts
import ../desk
import ../printer { Printer }
import ../rules/notice { Notice }
import ../rules/policy { NotReady, Policy }
import ../rules/restoring { Original }
import ../rules/review { Review }
import ../rules/terms { Change }
import ../wording
import ./phrases { PhraseLines }
import ./price { ChargeTable, StretchTable }

// The dialog keeps its own copy, so that nothing changes while it's being read.
data Shown { policy: Policy, notice: Notice }

var shown: Shown? = none

pub fn show(notice: Notice) { @shown = Shown { policy: desk.policy, notice } }

fn issue(notice: Notice) {
  desk.issue(notice) catch e {
    why = match e {
      NotReady(_) => "the form was changed in another tab"
      desk.NotSaved(_) => "this browser couldn’t save the notice"
    }

    @shown = none
    toasts.show("Nothing was issued, because {why}.", kind: :error)
    return
  }

  show(notice)
}

pub view NoticeDialog() {
  if @shown is some(it) {
    is_issued = it.notice.amendment <= it.policy.notices.size
    <dialog.Dialog class="notice" aria-label="Change notice" on.close={@shown = none}>
      <Letter policy={it.policy} notice={it.notice} is_issued={is_issued}/>
      <footer>
        <button on.click={@shown = none}>
          if is_issued { "Close" } else { "Back to the form" }
        </button>
        <button
          class="primary"
          on.click={
            // The second half of a double click mustn't print what the first half issued.
            if event.click_count > 1 { return }
            if is_issued { Printer.print() } else { issue(it.notice) }
          }
        >
          if is_issued { <Icon name={icons.printer}/> "Print" } else { "Issue the notice" }
        </button>
      </footer>
    </dialog.Dialog>
  }
}

view Letter(policy: Policy, notice: Notice, is_issued: Bool) {
  live direction = wording.direction(notice.adjustment())

  <article class="letter" tabindex="-1" autofocus>
    <header>
      <h2>"Change notice {notice.amendment}"</h2>
      <span class="stamp" class.issued={is_issued} role="status">
        if is_issued { "Issued" } else { "Draft" }
      </span>
    </header>
    <dl class="facts">
      <div><dt>"Policyholder"</dt><dd>{policy.holder}</dd></div>
      <div><dt>"Policy"</dt><dd>{policy.number}</dd></div>
      <div><dt>"Effective"</dt><dd>{wording.long_day(policy, notice.effective_day())}</dd></div>
      if notice.undone is some(it) {
        <div><dt>{wording.redress(notice.changes).does}</dt><dd>"Notice {it.amendment}"</dd></div>
      }
      if notice.reported is some(date) {
        <div><dt>"Reported"</dt><dd>{locale.date(date)}</dd></div>
      }
    </dl>
    <div class="amount {@direction.name}">
      <strong>"{@direction.label}: {wording.money(notice.adjustment().abs())}"</strong>
      <p>
        "Your premium for {wording.year(policy)} was {wording.money(notice.old_total)}, and is now {wording.money(notice.new_total)}."
      </p>
    </div>
    <h3>
      "What changes" if not notice.reason.is_empty() { ": {notice.reason}" }
    </h3>
    if notice.undone is some(it) {
      <h4>"Taken off, from {wording.long_day(policy, it.day)}"</h4>
      if it.changes.is_empty() {
        <p>"All of notice {it.amendment}’s changes had been withdrawn."</p>
      }
      <ChangeList class="undone" changes={it.changes}/>
      if notice.is_reversal() {
        <p>"Nothing is put in its place."</p>
      } else {
        <h4>"Put in, from {wording.long_day(policy, notice.day)}"</h4>
      }
    }
    <ChangeList class="own" changes={notice.changes}/>
    if not notice.later.is_empty() {
      <h3>"Your later changes"</h3>
      <ul class="later">
        for i, review in notice.later key i {
          if review.conflict?.decision is some(:restore(original)) {
            <Restored policy={policy} original={original} reviews={notice.later[i..]}/>
          } else if not review.is_absorbed {
            <Fate policy={policy} review={review}/>
          }
        }
      </ul>
    }
    <h3>"How it’s priced"</h3>
    <StretchTable policy={policy} notice={notice}/>
    <h3>"What happens to each charge"</h3>
    <ChargeTable policy={policy} notice={notice}/>
  </article>
}

view ChangeList(changes: List<Change>, ...ul) {
  if changes.is_empty() { return }
  <ul ...>
    for i, change in changes key i { <li><PhraseLines phrase={wording.change(change)}/></li> }
  </ul>
}

// The reviews begin with the restored change's own. If it was in parts, those that it absorbed come
// next.
view Restored(policy: Policy, original: Original, reviews: List<Review>) {
  live further = reviews[1..].find_where(it => not it.is_absorbed) else reviews.size - 1
  live replaced = reviews[..@further + 1].map(it => it.entry)

  <li>
    <span class="muted">{wording.short_day(policy, reviews[0].entry.day)}</span>
    <div>
      <p class="change">{wording.in_full(original.change)}</p>
      <p class="why">{wording.restoration(original, @replaced)}</p>
    </div>
    <span class="badge primary">"Restored"</span>
  </li>
}

view Fate(policy: Policy, review: Review) {
  <li>
    <span class="muted">{wording.short_day(policy, review.entry.day)}</span>
    <div>
      <p class="change">{wording.in_full(review.entry.as_shown())}</p>
      if review.conflict is some(conflict) {
        <p class="why">
          {wording.grounds(conflict, review.entry)}
          if conflict.decision is some(:rewrite(other)) { " Instead: {wording.in_full(other)}." }
          if conflict.decision is some(:split(parts)) {
            " Instead: {parts.map(wording.in_full).join(". ")}."
          }
        </p>
      }
    </div>
    match review.conflict?.decision {
      some(:rewrite(_) | :split(_)) => <span class="badge primary">"Rewritten"</span>
      some(:confirm) => <span class="badge primary">"Confirmed"</span>
      some(:restore(_)) => {}  // `Restored` draws those.
      some(:leave) => <span class="badge">"Left as it stood"</span>
      some(:withdraw) => <span class="badge danger">"Withdrawn"</span>
      none => if review.entry.effect() is none {
        <span class="badge">"Withdrawn earlier"</span>
      } else {
        <span class="badge success">"Kept"</span>
      }
    }
  </li>
}
