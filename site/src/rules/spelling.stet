// Plates and names identify cars and people, so what's typed is brought to one spelling. Otherwise
// a replay wouldn't see that "leo alvarez" in May is the "Leo Alvarez" who was added in July.
import unicode
import ./terms { Address, Car, Driver, Terms }

pub fn tidy(typed: Str) -> Text { unicode.words(typed).join(" ") }

pub fn car(typed: Car) -> Car {
  var plate = ""
  for c in unicode.upper(tidy(typed.plate)).chars {
    if c != ' ' and not is_dash(c) { plate.push_char(c) }
  }

  Car { ..typed, plate, model: tidy(typed.model) }
}

// Text that's pasted from a document may have any kind of dash, or a minus sign.
fn is_dash(c: Char) -> Bool { unicode.category(c) is :dash_punctuation or c == '−' }

// A name that any of these terms have is spelled as they spell it.
pub fn driver(typed: Driver, known: [Terms]) -> Driver {
  name = tidy(typed.name)
  namesake = known
    .flat_map(terms => terms.drivers)
    .first_where(it => unicode.name_key(tidy(it.name)) == unicode.name_key(name))
  Driver { ..typed, name: namesake?.name else name }
}

pub fn address(typed: Address) -> Address { Address { ..typed, street: tidy(typed.street) } }
