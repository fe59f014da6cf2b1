// Plates and names identify cars and people, so what's typed is brought to one spelling. Otherwise
// a replay wouldn't see that "leo alvarez" in May is the "Leo Alvarez" who was added in July.
import unicode
import ./terms { Address, Car, Driver, Terms }

pub fn tidy(typed: Str) -> Text { unicode.trim(typed).words().list().join(" ") }

pub fn car(typed: Car) -> Car {
  plate = unicode.upper(tidy(typed.plate)).replace(" ", "").replace("-", "")
  Car { ..typed, plate, model: tidy(typed.model) }
}

// A name that any of these terms have is spelled as they spell it.
pub fn driver(typed: Driver, known: [Terms]) -> Driver {
  name = tidy(typed.name)
  namesake = known
    .flat_map(terms => terms.drivers)
    .first_where(it => unicode.name_key(it.name) == unicode.name_key(name))
  Driver { ..typed, name: namesake?.name else name }
}

pub fn address(typed: Address) -> Address { Address { ..typed, street: tidy(typed.street) } }
