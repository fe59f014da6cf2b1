// How the page puts changes, problems, dates and money into words.
import locale
import ./rules/history { Entry }
import ./rules/notice { Notice }
import ./rules/policy { Policy }
import ./rules/rates { Cents }
import ./rules/remedies { Decision, Parts }
import ./rules/restoring { Original }
import ./rules/review { Conflict }
import ./rules/terms { Body, Car, Change, Cover, Lapse, Mismatch, Problem, Vehicle }

pub fn money(cents: Cents) -> Text {
  "{if cents < 0 { "−" } else { "" }}{locale.money_minor(cents.abs(), "USD")}"
}

pub fn signed_money(cents: Cents) -> Text {
  if cents > 0 { "+{money(cents)}" } else { money(cents) }
}

pub table Direction | label: Str {
  extra             | "Extra premium"
  refund            | "Refund"
  even              | "Nothing to pay"
}

pub fn direction(cents: Cents) -> Direction {
  if cents > 0 { :extra } else if cents < 0 { :refund } else { :even }
}

pub fn long_day(policy: Policy, day: Int) -> Text { locale.date(policy.date_of(day)) }

pub fn short_day(policy: Policy, day: Int) -> Text {
  locale.date(policy.date_of(day), :month_and_day)
}

// The first and the last of the days in `from..until`.
pub fn days(policy: Policy, from: Int, until: Int) -> Text {
  if until == from + 1 { return short_day(policy, from) }
  "{short_day(policy, from)} – {short_day(policy, until - 1)}"
}

pub fn year(policy: Policy) -> Text {
  "{long_day(policy, 0)} to {long_day(policy, policy.history.length - 1)}"
}

pub data Phrase { title: Text, detail: Text }

pub fn change(it: Change) -> Phrase {
  (title, detail) = match it {
    :add_vehicle(vehicle) =>
      ("Add the {vehicle.car.model} for {vehicle.driver}", particulars(vehicle))
    :remove_vehicle(car) => ("Remove the {car.model}", "{car.plate}")
    :replace_vehicle(outgoing, incoming) => (
      "Replace the {outgoing.model} with the {incoming.car.model}",
      "{outgoing.plate} → {particulars(incoming)}",
    )
    :set_cover(car, from, to) => (
      "Put the {car.model} on {to.label.lower_ascii()}",
      "{car.plate} · was on {from.label.lower_ascii()}",
    )
    :set_driver(car, from, to) =>
      ("Make {to} the {car.model}’s main driver", "{car.plate} · was {from}")
    :add_driver(driver) => ("Add {driver.name} as a driver", "{driver.age.label}")
    :remove_driver(name, none) => ("Remove {name} as a driver", "")
    :remove_driver(name, some(heir)) =>
      ("Remove {name} as a driver", "{heir} takes over their vehicles")
    :move(from, to) => ("Move to {to.street}", "{to.area.label} · from {from.street}")
    :set_age(name, from, to) =>
      ("Put {name} in the {to.label.lower_ascii()} age band", "Was {from.label.lower_ascii()}")
  }

  Phrase { title, detail }
}

fn particulars(vehicle: Vehicle) -> Text {
  "{vehicle.car.plate} · {vehicle.car.body.label} · {vehicle.cover.label} · {vehicle.driver}"
}

// A household can have two cars of one model, at once or one after the other.
fn which(car: Car) -> Text { "{car.model} with the plate {car.plate}" }

pub fn problem(it: Problem) -> Text {
  match it {
    :car_missing(car) => "The {which(car)} isn’t on the policy on that day."
    :car_listed(car) => "A vehicle with the plate {car.plate} is already on the policy."
    :last_car(car) => "The {which(car)} is the only vehicle left on the policy."
    :other_cover(car, cover) => "By then the {which(car)} is on {cover.label.lower_ascii()}."
    :other_driver(car, name) => "By then {name} is the main driver of the {which(car)}."
    :other_age(name, age) => "By then {name} is in the {age.label.lower_ascii()} age band."
    :driver_missing(name) => "{name} isn’t on the policy on that day."
    :driver_listed(name) => "{name} is already on the policy."
    :still_drives(name, car) => "On that day {name} is the main driver of the {which(car)}."
    :other_address(address) =>
      "By then the address is {address.street} ({address.area.label.lower_ascii()})."
    :same_car(car) => "That’s the same plate, make and model as the {car.model}. Tell the two apart in the make and model, as by the year."
    :lapse(lapse) =>
      "{by_then(lapse)}, but as written the {which(lapse.incoming.car)} {instead(lapse, :actual)}."
  }
}

// The warning on a choice that restores a replacement.
pub fn if_restored(lapse: Lapse) -> Text {
  "{by_then(lapse)}, but the {which(lapse.incoming.car)} {instead(lapse, :supposed)}."
}

table Mood | be: Str    | have: Str {
  actual   | "is"       | "has"
  supposed | "would be" | "would have"
}

fn by_then(lapse: Lapse) -> Text {
  "By then the {which(lapse.outgoing)} {listing(lapse.cover, lapse.driver, :actual)}"
}

// What the new vehicle has in place of whatever would end.
fn instead(lapse: Lapse, mood: Mood) -> Text {
  incoming = lapse.incoming
  listing(lapse.cover.map(_ => incoming.cover), lapse.driver.map(_ => incoming.driver), mood)
}

fn listing(cover: Cover?, driver: Text?, mood: Mood) -> Text {
  var clauses = List<Text>()
  if cover is some(it) { clauses.push("{mood.be} on {it.label.lower_ascii()}") }
  if driver is some(name) { clauses.push("{mood.have} {name} as its main driver") }
  clauses.join(" and ")
}

table a_body(body: Body) -> Str {
  :compact => "a compact"
  :sedan   => "a sedan"
  :suv     => "an SUV"
  :pickup  => "a pickup"
  :sports  => "a sports car"
}

fn mismatch(it: Mismatch) -> Text {
  match it {
    :body(listed, written) => "This change adds {a_body(written)}, but the {listed.model} is on the policy as {a_body(listed.body)} and will go on being charged as one."
    :age(listed, written) => "This change adds them in the {written.label.lower_ascii()} age band, but they’re on the policy in the {listed.label.lower_ascii()} band and will go on being charged in that one."
  }
}

// Why a later change was raised.
pub fn grounds(conflict: Conflict, entry: Entry) -> Text {
  var sentences = List<Text>()
  if entry.effect() is none { sentences.push("This was withdrawn.") }
  if conflict.problem is some(it) { sentences.push(problem(it)) }
  if conflict.mismatch is some(it) { sentences.push(mismatch(it)) }
  if conflict.choices.first() is some(:restore(original)) {
    fits = if original.is_whole {
      "It’s part of a change that would now fit whole,"
    } else {
      "It would now fit"
    }

    sentences.push("{fits} as it stood before notice {original.notice}.")
  }

  sentences.join(" ")
}

pub fn decision(it: Decision, answered: Problem?) -> Phrase {
  match it {
    :rewrite(:replace_vehicle(_, got)) if answered is some(:lapse(lapse)) =>
      carry_over(lapse.incoming, got)
    :rewrite(other) => change(other)
    :split(parts) => all_of(parts)
    :confirm => Phrase {
      title: "Keep the replacement as written",
      detail: "Nothing is carried over",
    }
    :withdraw => Phrase {
      title: "Withdraw this change",
      detail: "It stays on the record, but has no effect",
    }
    :restore(original) => restoring(original)
    :leave => Phrase { title: "Leave it as it stands", detail: "Nothing is restored" }
  }
}

fn restoring(original: Original) -> Phrase {
  phrase = change(original.change)
  Phrase {
    title: "Restore: {phrase.title}",
    detail: if original.is_whole {
      "{phrase.detail} · in place of all its parts"
    } else {
      phrase.detail
    },
  }
}

// What a notice says beneath a restored change, given its entry or those of all its parts.
pub fn restoration(original: Original, replaced: [Entry]) -> Text {
  back = if original.is_whole { "whole again," } else { "back" }
  var said = "It’s {back} as it stood before notice {original.notice}."
  in_force = replaced.filter_map(it => it.effect()).map(in_full)
  if in_force.is_empty() { return "This was withdrawn. {said}" }

  said.add(" In place of: {in_force.join(". ")}.")
  withdrawn = replaced.filter(it => it.effect() is none).map(it => in_full(it.written))
  if not withdrawn.is_empty() { said.add(" Withdrawn earlier: {withdrawn.join(". ")}.") }
  said
}

// Each part's title begins with a verb, so they can be run together.
fn all_of(parts: Parts) -> Phrase {
  phrases = parts.map(change)
  var title = copy phrases[0].title
  for i in 1..phrases.size {
    next = phrases[i].title
    title.add(if i == phrases.size - 1 { " and " } else { ", " })
    title.add("{next[..1].lower_ascii()}{next[1..]}")
  }

  Phrase { title, detail: phrases.map(it => it.detail).join("; ") }
}

fn carry_over(written: Vehicle, got: Vehicle) -> Phrase {
  var carried = List<Text>()
  if got.cover != written.cover { carried.push(got.cover.label.lower_ascii()) }
  if got.driver != written.driver { carried.push(got.driver) }
  Phrase {
    title: "Carry {carried.join(" and ")} over to the {got.car.model}",
    detail: particulars(got),
  }
}

// An amendment goes by its reason, or if it has none, by its first change or what it reverses.
pub fn heading(notice: Notice) -> Text {
  if not notice.reason.is_empty() { return notice.reason }
  if notice.changes.first() is some(first) { return change(first).title }
  undone = notice.undone else panic("a notice that has no changes is a reversal")
  "Reversal of notice {undone.amendment}"
}

pub table Redress | under_way: Str | does: Str  | done: Str {
  correction      | "Correcting"   | "Corrects" | "Corrected"
  reversal        | "Reversing"    | "Reverses" | "Reversed"
}

// How a notice is put right, given the changes that take its place.
pub fn redress(changes: [Change]) -> Redress {
  if changes.is_empty() { :reversal } else { :correction }
}

pub fn from_to(was: Str, now: Str) -> Text {
  if was == now { was } else { "{was} → {now}" }
}

pub fn in_full(it: Change) -> Text {
  phrase = change(it)
  if phrase.detail.is_empty() { phrase.title } else { "{phrase.title} ({phrase.detail})" }
}

pub fn standing(entry: Entry) -> Text {
  shown = in_full(entry.as_shown())
  if entry.effect() is none { "{shown}, withdrawn by an earlier notice" } else { shown }
}
