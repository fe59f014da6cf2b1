// The amendments that have been issued.
import ../desk
import ../wording
import ./notice_dialog

pub view OnFile() {
  <section class="panel" id="on-file">
    <header>
      <h3>"Notices on file"</h3>
      <p>"The premium stands at " <b>{wording.money(desk.policy.history.premium())}</b> "."</p>
    </header>
    if desk.policy.notices.is_empty() {
      <p class="muted">"This policy hasn’t been changed yet."</p>
    }
    <ul class="list">
      for notice in desk.policy.notices key notice.amendment {
        <li>
          <span class="pin">"{notice.amendment}"</span>
          <div>
            {wording.heading(notice)}
            <small>"Effective {wording.long_day(desk.policy, notice.day)}"</small>
          </div>
          <span class="number">{wording.signed_money(notice.adjustment())}</span>
          <button
            class="small"
            aria-label="Read notice {notice.amendment}"
            on.click={notice_dialog.show(notice)}
          >
            "Read"
          </button>
        </li>
      }
    </ul>
  </section>
}
