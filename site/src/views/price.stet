// A notice's figures, by stretch of days and by charge. The form and the notice both show these.
import fields
import icons { Icon }
import extra/data_table
import ../desk
import ../rules/charges { Charge }
import ../rules/notice { Notice }
import ../rules/policy { Policy }
import ../rules/rates { Cents, yearly_rate }
import ../rules/stretches { Stretch }
import ../wording { Phrase }
import ./phrases { PhraseLines }

pub view Price(notice: Notice) {
  live is_provisional = not desk.open_conflicts.is_empty()

  <section class="panel" id="stretches">
    <header>
      <h3>"Each stretch of days"</h3>
      if @is_provisional {
        <p>"For now, this leaves out the changes that need a decision."</p>
      }
    </header>
    <StretchTable policy={desk.policy} notice={notice}/>
  </section>
  <section class="panel" id="charges">
    <header>
      <h3>"Charges disturbed"</h3>
      <p>"The same money, by the amendment that it’s charged for."</p>
    </header>
    <ChargeTable policy={desk.policy} notice={notice}/>
  </section>
}

pub view StretchTable(policy: Policy, notice: Notice) {
  <Figures
    subject="Days"
    lines={notice.stretches.map(it => stretch_line(it, policy, notice))}
    notice={notice}
  />
}

pub view ChargeTable(policy: Policy, notice: Notice) {
  <Figures
    subject="Charge"
    lines={notice.charges.map(it => charge_line(it, policy, notice))}
    notice={notice}
  />
}

type Kind = locked | open | total

data Line { id: Text, kind: Kind, subject: Phrase, was: Cents?, now: Cents, difference: Cents }
Line is fields.Fields

fn stretch_line(stretch: Stretch, policy: Policy, notice: Notice) -> Line {
  rate = wording.from_to(
    wording.money(yearly_rate(stretch.was)),
    wording.money(yearly_rate(stretch.now)),
  )
  Line {
    id: "{stretch.from}",
    kind: if stretch.until <= notice.effective_day() { :locked } else { :open },
    subject: Phrase {
      title: wording.days(policy, stretch.from, stretch.until),
      detail: "{(stretch.until - stretch.from).with_noun("day", "days")} at {rate} a year",
    },
    was: stretch.old_price,
    now: stretch.new_price,
    difference: stretch.difference(),
  }
}

fn charge_line(charge: Charge, policy: Policy, notice: Notice) -> Line {
  title = match charge.amendment {
    none => "Opening premium"
    some(number) if number == notice.amendment => if notice.undone is none {
      "This amendment"
    } else {
      "This correction"
    }
    some(number) => "{number}. {wording.heading(policy.notices[number - 1])}"
  }

  // A day's amendments are only replayed from a correction's place on, so the date can't tell.
  is_undone = notice.undone is some(it) and it.amendment == charge.amendment
  is_replayed = notice.later.any(it => it.entry.amendment == charge.amendment)
  from = "From {wording.short_day(policy, charge.day)}"
  Line {
    id: title,
    kind: if charge.was is none or is_undone or is_replayed { :open } else { :locked },
    subject: Phrase { title, detail: if is_undone { "{from} · taken off" } else { from } },
    was: charge.was,
    now: charge.now,
    difference: charge.difference(),
  }
}

fn total_line(notice: Notice) -> Line {
  Line {
    id: "total",
    kind: :total,
    subject: Phrase { title: "Total premium", detail: "" },
    was: notice.old_total,
    now: notice.new_total,
    difference: notice.adjustment(),
  }
}

// The rows are in order of date and end with their total, so they can't be sorted.
view Figures(subject: Str, lines: List<Line>, notice: Notice) {
  live columns = [
    data_table.column("subject.title", subject, sortable: false, cell_class: "wrap"),
    data_table.column("was", "Was", sortable: false, numeric: true),
    data_table.column("now", "Now", sortable: false),
    data_table.column("difference", "Difference", sortable: false),
  ]
  live rows = lines + [total_line(notice)]
  live one_page = data_table.Query { page_size: @rows.size }
  live table = data_table.table(@rows, line => line.id, @columns, @one_page)

  <data_table.Table table={@table} label="Premium by {subject.lower_ascii()}" class="figures">
    view cell(line, field) {
      match field {
        "was" => if line.was is some(was) { "{wording.money(was)}" } else { "—" }
        "now" => "{wording.money(line.now)}"
        "difference" => <Difference line={line}/>
        else => <div class="line-{line.kind.name}"><PhraseLines phrase={line.subject}/></div>
      }
    }
  </data_table.Table>
}

view Difference(line: Line) {
  <span class="difference {wording.direction(line.difference).name}">
    if line.kind is :locked { <Icon name={icons.lock} aria-label="Locked"/> }
    {wording.signed_money(line.difference)}
  </span>
}
