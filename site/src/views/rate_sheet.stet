// The made-up rates, read from the same tables that price the policy.
import widgets/dialog
import ../rules/rates
import ../rules/terms { Age, Area, Body, Cover }
import ../wording

pub view RateSheet(on.close) {
  <dialog.Sheet side={:right} aria-label="Rates" on.close={on.close()}>
    <div class="sheet">
      <header>
        <h2>"Made-up rates"</h2>
        <button on.click={on.close()}>"Close"</button>
      </header>
      <p>
        "A vehicle’s yearly rate is its body’s price times the three factors, rounded down to the cent. Each listed driver adds a fee."
      </p>
      <RateList
        title="Body"
        rows={Body.all.map(it => (it.label, wording.money(rates.base_dollars(it) * 100)))}
      />
      <RateList
        title="Cover"
        rows={Cover.all.map(it => (it.label, factor(rates.cover_percent(it))))}
      />
      <RateList title="Area" rows={Area.all.map(it => (it.label, factor(rates.area_percent(it))))}/>
      <RateList
        title="Main driver’s age"
        rows={Age.all.map(it => (it.label, factor(rates.age_percent(it))))}
      />
      <RateList
        title="Fee for each driver"
        rows={Age.all.map(it => (it.label, wording.money(rates.driver_rate(it))))}
      />
      <p class="muted">
        "A stretch of days costs its share of the yearly rate. Odd cents are spread over the year, so two stretches of the same length can differ by a cent, but cutting one in two never changes what it costs."
      </p>
    </div>
  </dialog.Sheet>
}

fn factor(percent: Int) -> Text { "× {percent / 100}.{(percent % 100).zero_pad(2)}" }

view RateList(title: Str, rows: [(Str, Text)]) {
  <div>
    <h3>{title}</h3>
    <dl>
      for (label, rate) in rows key label { <div><dt>{label}</dt><dd>{rate}</dd></div> }
    </dl>
  </div>
}
