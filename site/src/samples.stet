// Three made-up policies, each with a request that has come in late.
import json
import time { Date }
import ./rules/folder { Folder, Request }
import ./rules/policy { Draft, Policy }
import ./rules/terms { Address, Car, Change, Driver, Terms, Vehicle }

// Policies are numbered in order from this one.
pub const first_number = 1041

// They're issued as the page is built. They're kept as text, since the prover has to work out a
// constant Folder for itself, and it can't compare two spellings of a name.
const encoded: Text = json.encode(issued())

fn issued() -> List<Folder> { [traded_car(), daughter_left(), earlier_move()] }

pub fn folders() -> List<Folder> {
  json.try_decode<List<Folder>>(encoded) else panic("the samples read back")
}

// The first visit opens on this one, so its form is already filled in.
fn traded_car() -> Folder {
  (maria, daniel) =
    (Driver { name: "Maria Alvarez", age: :adult }, Driver { name: "Daniel Alvarez", age: :adult })
  civic = Car { plate: "7KLM204", model: "Honda Civic", body: :sedan }
  ranger = Car { plate: "4PRT918", model: "Ford Ranger", body: :pickup }
  rav4 = Car { plate: "9TRV551", model: "Toyota RAV4", body: :suv }
  home = Address { street: "14 Alder Lane", area: :suburb }

  var policy = opened("AU-1041", maria.name, "2026-01-01", Terms(civic, :liability, maria, home))
  amend(edit policy, "2026-03-09", "Daniel and his pickup join the policy", [
    :add_driver(daniel),
    :add_vehicle(Vehicle { car: ranger, cover: :liability, driver: daniel.name }),
  ])
  amend(edit policy, "2026-07-15", "Leo has passed his driving test", [
    :add_driver(Driver { name: "Leo Alvarez", age: :young }),
    :set_cover(civic, :liability, :full),
  ])
  amend(edit policy, "2026-08-24", "The family has moved into town", [
    :move(home, Address { street: "220 Harbor Street", area: :city }),
  ])

  draft = Draft {
    effective: date("2026-05-12"),
    reported: date("2026-09-14"),
    reason: "Traded in the Civic",
    changes: [
      :replace_vehicle(civic, Vehicle { car: rav4, cover: :liability, driver: maria.name }),
    ],
  }

  message = "I should have called sooner. I traded my Civic for a Toyota RAV4 back on May 12. The plate is 9TRV551."
  Folder(policy, draft: draft, request: Request { message, draft })
}

fn daughter_left() -> Folder {
  (tom, ada) =
    (Driver { name: "Tom Okafor", age: :adult }, Driver { name: "Ada Okafor", age: :young })
  outback = Car { plate: "3HJD770", model: "Subaru Outback", body: :suv }
  yaris = Car { plate: "6BNC142", model: "Toyota Yaris", body: :compact }
  miata = Car { plate: "8ZMX005", model: "Mazda MX-5", body: :sports }
  home = Address { street: "8 Quarry Road", area: :suburb }

  var policy = opened("AU-1042", tom.name, "2026-02-01", Terms(outback, :full, tom, home))
  amend(edit policy, "2026-03-02", "Ada’s first car", [
    :add_driver(ada),
    :add_vehicle(Vehicle { car: yaris, cover: :liability, driver: ada.name }),
  ])
  amend(edit policy, "2026-08-10", "A weekend car, in Ada’s name", [
    :add_vehicle(Vehicle { car: miata, cover: :collision, driver: ada.name }),
  ])
  amend(edit policy, "2026-10-05", "Full cover for the winter", [
    :set_cover(yaris, :liability, :full),
    :set_cover(miata, :collision, :full),
  ])

  draft = Draft {
    effective: date("2026-06-20"),
    reported: date("2026-11-18"),
    reason: "Ada has her own policy",
    changes: [:remove_vehicle(yaris), :remove_driver(ada.name, none)],
  }

  message = "It turns out that Ada has had her own policy since June 20, with the Yaris on it. Have I been paying for both?"
  Folder(policy, request: Request { message, draft })
}

fn earlier_move() -> Folder {
  (ruth, erik) = (
    Driver { name: "Ruth Lindqvist", age: :senior },
    Driver { name: "Erik Lindqvist", age: :young },
  )
  volvo = Car { plate: "2VLV860", model: "Volvo S60", body: :sedan }
  home = Address { street: "51 Canal Street", area: :city }

  var policy = opened("AU-1043", ruth.name, "2026-03-15", Terms(volvo, :full, ruth, home))
  amend(edit policy, "2026-09-01", "Her grandson helps with the driving", [
    :add_driver(erik),
    :set_driver(volvo, ruth.name, erik.name),
  ])
  amend(edit policy, "2026-11-02", "A smaller house", [
    :move(home, Address { street: "3 Linden Court", area: :suburb }),
  ])

  draft = Draft {
    effective: date("2026-05-30"),
    reported: date("2026-12-07"),
    reason: "Moved to the farm for the summer",
    changes: [:move(home, Address { street: "Birch Hill Farm", area: :rural }), :add_driver(erik)],
  }

  message = "I left Canal Street on May 30, to stay at Birch Hill Farm. Erik has been borrowing the car ever since."
  Folder(policy, request: Request { message, draft })
}

fn date(text: Str) -> Date { Date.parse(text) else panic("a sample's date is mistyped") }

fn opened(number: Str, holder: Str, start: Str, opening: Terms) -> Policy {
  Policy.open(number, holder, date(start), opening) else panic("a sample starts too late")
}

fn amend(edit policy: Policy, day: Str, reason: Str, changes: List<Change>) {
  _ = policy.issue(Draft { effective: date(day), reported: date(day), reason, changes }) catch _ {
    panic("a sample's amendment makes no sense")
  }
}
