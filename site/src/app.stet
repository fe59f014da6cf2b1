import icons { Icon }
import widgets/dialog
import widgets/tabs
import widgets/toasts
import widgets/tooltips
import ./desk
import ./printer { BrowserPrinter, Printer }
import ./rules/folder { Folder }
import ./rules/policy { Policy }
import ./saving
import ./views/change_form { ChangeForm, RequestNote }
import ./views/later { LaterAmendments }
import ./views/new_policy { NewPolicyDialog }
import ./views/notice_dialog { NoticeDialog }
import ./views/on_file { OnFile }
import ./views/price { Price }
import ./views/rate_sheet { RateSheet }
import ./views/summary { Summary }
import ./views/terms_editor { TermsEditor }
import ./views/timeline { Timeline }
import ./wording

with Printer = BrowserPrinter {}

// Nobody's work is erased unless they've agreed to that.
claim before desk.start_over() { dialog.confirm returned true }
claim never uses saving.erase except [desk.start_over]

// No handler saves without asking whether what's there can be read, or issues a notice without
// asking whether it was reviewed and saved.
claim never uses Policy.issue except [Folder.issue]
claim never uses Folder.issue except [desk.issue]
claim never uses saving.change except [desk.change_folder, desk.add_policy]

claim never uses Storage.set except [
  saving.change,
  saving.erase,
  saving.move_earlier_save,
  desk.open,
]

view Page() {
  <header class="masthead">
    <h1><Icon name={icons.history}/>"Backdated Policy Change"</h1>
    <PolicyTabs/>
    <Tools/>
  </header>
  <main>
    <tabs.Panel id="policies">
      <Workspace key={desk.policy.number}/>
    </tabs.Panel>
    <Summary/>
  </main>
  <NoticeDialog/>
  <dialog.ConfirmDialog/>
  <toasts.ToastList/>
  <tooltips.Tooltips/>
}

view PolicyTabs() {
  <tabs.Tabs
    id="policies"
    aria-label="Policies"
    items={saving.folders.map(it => it.policy.number)}
    selected={desk.policy.number}
    on.select={desk.open(value)}
  >
    view label(number) {
      folder = saving.folders.first_where(it => it.policy.number == number) else return
      {folder.policy.holder}
    }
  </tabs.Tabs>
}

view Tools() {
  var shows_rates = false
  var is_adding = false

  <div class="tools">
    <button class="ghost" on.click={@is_adding = true}>
      <Icon name={icons.plus}/>"New policy"
    </button>
    <button class="ghost" on.click={@shows_rates = true}>
      <Icon name={icons.percent}/>"Rates"
    </button>
    <button class="ghost" on.click={ask_to_start_over()}>
      <Icon name={icons.rotate_ccw}/>"Start over"
    </button>
  </div>
  if @is_adding { <NewPolicyDialog on.close={@is_adding = false}/> }
  if @shows_rates { <RateSheet on.close={@shows_rates = false}/> }
}

action ask_to_start_over() {
  skip if running

  detail =
    "This erases every policy and notice that you’ve added, and brings back the three samples."
  if await dialog.confirm("Start over?", detail: detail, accept: "Erase", is_destructive: true) {
    desk.start_over()
  }
}

view Workspace() {
  <div class="workspace">
    <div class="entry">
      <hgroup class="holder">
        <h2>{desk.policy.holder}</h2>
        <p>"Policy {desk.policy.number} · {wording.year(desk.policy)}"</p>
      </hgroup>
      if desk.folder.request is some(request) { <RequestNote request={request}/> }
      <ChangeForm/>
      if desk.preview is some(it) {
        <TermsEditor day={it.day} terms={it.terms_at(it.notice.changes.size)}/>
      }
    </div>
    <div class="effects">
      if saving.is_unreadable {
        <div class="alert warning" role="alert">
          <div>
            <p>"What this browser had saved can’t be read, so these are the samples."</p>
            <p>"It’s left as it is, so nothing can be saved or issued. Start over erases it."</p>
          </div>
        </div>
      }
      <Timeline/>
      if desk.preview is some(it) {
        <LaterAmendments replay={it.replay}/>
        <Price notice={it.notice}/>
      }
      <OnFile/>
    </div>
  </div>
}
