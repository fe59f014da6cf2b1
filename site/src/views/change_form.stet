// The change form: when the amendment takes effect, why, and the changes that it has so far.
import icons { Icon }
import locale
import time { Date }
import widgets/dialog
import ../desk
import ../rules/folder { Request }
import ../rules/notice { Undone }
import ../rules/policy { Draft }
import ../wording
import ./phrases { PhraseLines }

pub view RequestNote(request: Request) {
  <figure class="request">
    <figcaption>
      <Icon name={icons.phone_incoming}/>
      if request.draft.reported is some(date) { "The customer called on {locale.date(date)}" }
    </figcaption>
    <blockquote>"“{request.message}”"</blockquote>
    if not desk.draft.is_begun() {
      <button on.click={desk.set_draft(request.draft)}>"Fill in the form from this call"</button>
    }
  </figure>
}

pub view ChangeForm() {
  live is_outside_year = desk.draft.effective is not none and desk.preview is none

  action clear() {
    skip if running

    if await dialog.confirm(
      "Clear the form?",
      detail: "Nothing on file will change.",
      accept: "Clear",
    ) {
      desk.set_draft(Draft {})
    }
  }

  <section class="panel" id="change-form" tabindex="-1">
    <header>
      <h3>
        if desk.draft.undoes is some(number) {
          "{wording.redress(desk.draft.changes).under_way} notice {number}"
        } else {
          "New amendment"
        }
      </h3>
      <button class="link" disabled={desk.draft == Draft {}} on.click={clear()}>
        "Clear the form"
      </button>
    </header>
    if desk.preview?.notice.undone is some(undone) { <TakenOff undone={undone}/> }
    <div class="pair">
      <DateField
        label="Effective date"
        date={desk.draft.effective}
        aria-invalid={@is_outside_year}
        on.pick={desk.set_effective(value)}
      />
      <DateField label="Reported on" date={desk.draft.reported} on.pick={desk.set_reported(value)}/>
    </div>
    if @is_outside_year {
      <p class="danger" role="alert">"Choose a date from {wording.year(desk.policy)}."</p>
    }
    <label>"Reason" <input value={desk.draft.reason} on.input={desk.set_reason(value)}/></label>
    <Changes/>
  </section>
}

view TakenOff(undone: Undone) {
  <div class="taken-off">
    <p>"Its amendment of {wording.long_day(desk.policy, undone.day)} is taken off."</p>
    for i, change in undone.changes key i { <del>{wording.change(change).title}</del> }
  </div>
}

// The field has a var of its own, so that a date that's half typed isn't wiped.
view DateField(label: Str, date: Date?, on.pick: Date?, ...input) {
  var typed = date

  task follow {
    restart on date

    @typed = date
  }

  <label>{label} <input type="date" value={edit @typed} on.input={on.pick(@typed)} .../></label>
}

view Changes() {
  if desk.draft.changes.is_empty() {
    <p class="muted">
      if desk.preview is none {
        "Start with the date on which the change really happened."
      } else if desk.draft.undoes is not none {
        "Nothing is put in its place, unless you make a change below."
      } else {
        "Now change the vehicles, the drivers or the address below."
      }
    </p>
  }
  <ul class="changes" aria-label="Changes in this amendment" tabindex="-1">
    for i, change in desk.draft.changes key i {
      problem = desk.preview?.replay.own.get(i)?.conflict?.problem
      phrase = wording.change(change)
      <li class.misfit={problem is not none}>
        <div>
          <PhraseLines phrase={phrase}/>
          if problem is some(it) {
            <p class="danger" role="alert">
              "{wording.problem(it)} Change the date, or take this back."
            </p>
          } else if desk.draft.undoes is not none
              and desk.preview is some(preview)
              and change.would_end(preview.terms_at(i)) is some(lapse) {
            <p class="warning" role="status">{wording.problem(:lapse(lapse))}</p>
          }
        </div>
        <button
          class="icon ghost small"
          aria-label="Take back: {phrase.title}"
          data-tip="Take back"
          on.click={if event.click_count <= 1 { desk.take_back(i) }}
        >
          <Icon name={icons.undo_2}/>
        </button>
      </li>
    }
  </ul>
}
