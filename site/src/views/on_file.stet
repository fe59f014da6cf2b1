// The amendments that have been issued.
import widgets/dialog
import ../desk
import ../rules/notice { Notice }
import ../wording { Redress }
import ./notice_dialog

pub view OnFile() {
  <section class="panel" id="on-file">
    <header>
      <h3>"Notices on file"</h3>
      <p>"The premium stands at " <b>{wording.money(desk.policy.history.premium())}</b> "."</p>
    </header>
    if desk.policy.notices.is_empty() {
      <p class="muted">"This policy hasn’t been changed yet."</p>
    }
    <ul class="list">
      for notice in desk.policy.notices key notice.amendment { <Row notice={notice}/> }
    </ul>
  </section>
}

view Row(notice: Notice) {
  live number = notice.amendment

  <li>
    <span class="pin">"{@number}"</span>
    <div class="subject">
      {wording.heading(notice)}
      <small>
        "Effective {wording.long_day(desk.policy, notice.effective_day())}"
        if notice.undone is some(it) {
          " · {wording.redress(notice.changes).does} notice {it.amendment}"
        }
      </small>
    </div>
    <span class="number">{wording.signed_money(notice.adjustment())}</span>
    <div class="actions">
      if desk.policy.undone_by(@number) is some(it) {
        <span class="badge">"{wording.redress(it.changes).done} by notice {it.amendment}"</span>
      } else if not notice.is_reversal() {
        <button
          class="small ghost"
          aria-label="Correct notice {@number}"
          on.click={put_right(@number, :correction)}
        >
          "Correct"
        </button>
        <button
          class="small ghost"
          aria-label="Reverse notice {@number}"
          on.click={put_right(@number, :reversal)}
        >
          "Reverse"
        </button>
      }
      <button
        class="small"
        aria-label="Read notice {@number}"
        on.click={notice_dialog.show(notice)}
      >
        "Read"
      </button>
    </div>
  </li>
}

action put_right(amendment: Int, redress: Redress) {
  skip if running

  if desk.draft.is_begun() {
    detail = "What’s on the form now hasn’t been issued, and will be lost."
    if not await dialog.confirm("Replace the form?", detail: detail, accept: "Replace") { return }
  }

  match redress {
    :correction => desk.begin_correction(amendment)
    :reversal => desk.begin_reversal(amendment)
  }

  Window.scroll_into_view("change-form")
  Window.focus("change-form")
}
