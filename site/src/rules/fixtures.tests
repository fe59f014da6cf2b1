// A small household that the rules' tests share.
import time { Date }
import ./history { Entry, History }
import ./policy { Draft, Policy }
import ./terms { Address, Car, Change, Driver, Terms, Vehicle }

pub const civic = Car { plate: "CIV1", model: "Civic", body: :sedan }
pub const rav = Car { plate: "RAV4", model: "RAV4", body: :suv }
pub const fiat = Car { plate: "F500", model: "Fiat", body: :compact }

// Another car, to which the Civic's plate has been moved.
pub const kia = Car { plate: civic.plate, model: "Kia", body: :pickup }

pub const ann = Driver { name: "Ann", age: :adult }
pub const bo = Driver { name: "Bo", age: :young }
pub const cy = Driver { name: "Cy", age: :senior }

pub const home = Address { street: "1 Elm St", area: :suburb }
pub const flat = Address { street: "2 Dock Rd", area: :city }
pub const farm = Address { street: "3 Hay Ln", area: :rural }

// Ann drives the Civic, with liability cover, and lives in a suburb.
pub const opening = Terms(civic, :liability, ann, home)

pub fn driven(car: Car, driver: Driver) -> Vehicle {
  Vehicle { car, cover: :liability, driver: driver.name }
}

const bo_joins: List<Change> = [:add_driver(bo), :add_vehicle(driven(fiat, bo))]

// Ann drives the Civic, and Bo the Fiat.
pub const family = bo_joins[1].applied_to(bo_joins[0].applied_to(opening))

expect (family.vehicles, family.drivers, family.address)
  == ([driven(civic, ann), driven(fiat, bo)], [ann, bo], home)

// A year that begins with `opening`, and has an amendment for each of these days and changes.
pub fn history_of(changes: [(Int, Change)]) -> History {
  var history = History(opening, 365)
  for index, (day, written) in changes {
    history.append(Entry { amendment: index + 1, day, written })
  }

  history
}

pub fn date(text: Str) -> Date { Date.parse(text) else panic("that isn't a date") }

// A policy for 2026 that begins with `opening`.
pub fn new_policy() -> Policy {
  Policy.open("P-1", "Ann", date("2026-01-01"), opening) else panic("2026 is in the calendar")
}

// That policy, once its first notice has given it the terms of `family` from day 10.
pub fn family_policy() -> Policy {
  var policy = new_policy()
  policy.issue(Draft { effective: policy.date_of(10), changes: bo_joins })
  policy
}
