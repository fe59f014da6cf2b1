// The policy's year in one picture: the amendments, the yearly rate, and what's covered when.
import icons { Icon }
import locale
import ../desk
import ../rules/lanes { Lane, Span, Subject }
import ../rules/notice { Notice }
import ../rules/rates { yearly_rate }
import ../rules/stretches { Stretch }
import ../wording

// Pins that are fewer days apart than this would overlap.
const pin_room = 22

// A month with fewer of the year's days than this has no room for its name.
const label_room = 10

// The height of the tallest bar.
const bar_pixels = 90

live length = desk.policy.history.length
live form_day = desk.preview?.day

// The share of the year that these days take up, as a percentage.
fn share(days: Int) -> F64 { F64(days) * 100.0 / F64(@length) }

pub view Timeline() {
  <section class="panel" id="timeline">
    <header>
      <h3>"The policy year"</h3>
      <ul class="legend" aria-label="Legend">
        <li><i class="past"></i>"Locked"</li>
        <li><i class="added"></i>"Added or altered"</li>
        <li><i class="removed"></i>"Taken off"</li>
        <li><i class="extra"></i>"Costs more"</li>
        <li><i class="refund"></i>"Costs less"</li>
      </ul>
    </header>
    <div class="chart">
      <DateSlider/>
      <Months/>
      <Pins/>
      <Rates/>
      all = lanes.lanes(desk.stretches)
      for lane in all key lane.name {
        <LaneRow lane={lane} has_namesake={all.count(it => it.name.title == lane.name.title) > 1}/>
      }
      if desk.preview?.notice.effective_day() is some(day) {
        <div class="overlay"><div class="past" style.width="{share(day)}%"></div></div>
      }
    </div>
  </section>
}

view Months() {
  live firsts = List
    .filled_by(@length - label_room, day => day)
    .filter(day => desk.policy.date_of(day).day == 1)

  <div class="line" aria-hidden="true">
    <span></span>
    <div class="track months">
      for day in @firsts {
        <span style.left="{share(day)}%">
          {locale.date(desk.policy.date_of(day), :short_month)}
        </span>
      }
    </div>
  </div>
}

data Pin { day: Int, text: Text, tip: Text, class: HtmlName }

live pins = pins_in_order()

fn pins_in_order() -> List<Pin> {
  in_force = desk.policy.notices.filter(it => desk.policy.to_undo(it.amendment) is not none)
  var all = in_force.map(issued_pin)
  if desk.preview?.notice is some(notice) and not notice.is_reversal() {
    day = notice.day
    all.push(Pin {
      day,
      text: "New",
      tip: "{wording.short_day(desk.policy, day)}: this change",
      class: "new",
    })
  }

  all.sorted_by(pin => pin.day)
}

fn issued_pin(notice: Notice) -> Pin {
  (day, text) = (notice.day, "{notice.amendment}")
  tip = "{wording.short_day(desk.policy, day)}: {wording.heading(notice)}"
  if desk.draft.undoes == notice.amendment {
    return Pin { day, text, tip: "{tip} (taken off)", class: "undone" }
  }

  Pin {
    day,
    text,
    tip,
    class: if desk.has_open_conflict(notice.amendment) { "conflict" } else { "issued" },
  }
}

view Pins() {
  live rows = lanes.pin_rows(@pins.map(pin => pin.day), pin_room)

  <div class="line">
    <span class="name">"Amendments"</span>
    <div class="track pins" style.height="{((@rows.max() else 0) + 1) * 28}px">
      for i, pin in @pins key pin.text {
        <div class="post {pin.class}" style.left="{share(pin.day)}%" style.top="{@rows[i] * 28}px">
          <span class="pin {pin.class}" tabindex="0" data-tip={pin.tip}>{pin.text}</span>
        </div>
      }
    </div>
  </div>
}

// The bars start from zero, so each one's area is its price.
view Rates() {
  live highest =
    desk.stretches.map(it => max(yearly_rate(it.was), yearly_rate(it.now))).max() else 1

  <div class="line">
    <span class="name">"Yearly rate"</span>
    <div class="track rates">
      for stretch in desk.stretches key stretch.from {
        <RateBar stretch={stretch} highest={@highest}/>
      }
    </div>
  </div>
}

view RateBar(stretch: Stretch, highest: Int) {
  live was = yearly_rate(stretch.was)
  live now = yearly_rate(stretch.now)
  live rates = wording.from_to(wording.money(@was), wording.money(@now))

  <div
    class="bar"
    style.left="{share(stretch.from)}%"
    style.width="{share(stretch.until - stretch.from)}%"
    data-tip="{wording.days(desk.policy, stretch.from, stretch.until)}: {@rates} a year"
  >
    <span>{wording.money(@now)}</span>
    <i
      class={wording.direction(@now - @was).name}
      style.height="{(@now - @was).abs() * bar_pixels / highest}px"
    ></i>
    <i class="same" style.height="{min(@was, @now) * bar_pixels / highest}px"></i>
  </div>
}

pub fn icon_of(subject: Subject) -> icons.Drawing {
  match subject {
    :vehicle => icons.car
    :driver => icons.user
    :address => icons.house
  }
}

view LaneRow(lane: Lane, has_namesake: Bool) {
  <div class="line lane">
    <span class="name" data-tip="{lane.name.title} {lane.name.tag}">
      <Icon name={icon_of(lane.name.subject)}/>
      <span>{lane.name.title}</span>
      if has_namesake { <small>{lane.name.tag}</small> }
    </span>
    <div class="track">
      for span in lane.spans key span.from {
        <div
          class="span {span.effect().name}"
          style.left="{share(span.from)}%"
          style.width="{share(span.until - span.from)}%"
          role="img"
          aria-label={describe(span)}
          data-tip={describe(span)}
        >
          <span>{span.now else span.was else ""}</span>
        </div>
      }
    </div>
  </div>
}

fn describe(span: Span) -> Text {
  listing = wording.from_to(span.was else "Not covered", span.now else "Not covered")
  "{wording.days(desk.policy, span.from, span.until)}: {listing}"
}

view DateSlider() {
  <div class="line">
    <span class="name">"Drag the date"</span>
    <input
      type="range"
      class.unset={@form_day is none}
      aria-label="Effective day"
      aria-valuetext={@form_day.map(day => wording.long_day(desk.policy, day)) else "Not chosen"}
      min="0"
      max={@length - 1}
      value={@form_day else 0}
      on.input={desk.set_effective(desk.policy.date_of(value))}
    />
  </div>
}
