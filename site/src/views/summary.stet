// The bar at the foot of the window, with the adjustment and the next thing to do.
import ../desk
import ../rules/agenda
import ../rules/notice { Notice }
import ../wording
import ./notice_dialog

pub view Summary() {
  live conflicts = desk.open_conflicts.size

  <footer class="summary">
    if desk.preview is some(it) and desk.draft.is_begun() {
      <Sum notice={it.notice} is_provisional={not it.is_ready()}/>
    }
    <p role="status">{next_step()}</p>
    if @conflicts > 0 {
      <button class="primary" on.click={go_to_conflict()}>
        "Settle {@conflicts.with_noun("conflict", "conflicts")}"
      </button>
    } else if desk.preview is some(it) and it.is_ready() {
      <button class="primary" on.click={notice_dialog.show(it.notice)}>"Review the notice"</button>
    } else {
      <button class="primary" disabled>"Review the notice"</button>
    }
  </footer>
}

fn next_step() -> Str {
  preview = desk.preview else return "Choose an effective date within the policy’s year."
  if not desk.draft.is_begun() { return "Change a vehicle, a driver or the address." }
  if preview.notice.alters_nothing() {
    return "Alter the date or the changes to correct this notice."
  }

  if preview.replay.own.any(it => it.conflict is not none) {
    return "One of your changes makes no sense on this date."
  }

  if preview.is_ready() { return "Ready to issue." }
  if desk.open_conflicts.any(it => it.conflict?.problem is not none) {
    "A later change no longer makes sense."
  } else {
    "A later change can be restored."
  }
}

fn go_to_conflict() {
  replay = desk.preview?.replay else return
  at = agenda.to_settle(replay).first() else return
  Window.scroll_into_view("conflict-{replay.places.position(at)}")
  Window.focus("ruling-{replay.places.position(at)}-0")
}

view Sum(notice: Notice, is_provisional: Bool) {
  live direction = wording.direction(notice.adjustment())

  <dl>
    <div><dt>"Old premium"</dt><dd>{wording.money(notice.old_total)}</dd></div>
    <div><dt>"New premium"</dt><dd>{wording.money(notice.new_total)}</dd></div>
    <div class="adjustment {@direction.name}" class.provisional={is_provisional}>
      <dt>
        {@direction.label} if is_provisional { ", so far" }
      </dt>
      <dd>{wording.money(notice.adjustment().abs())}</dd>
    </div>
  </dl>
}
