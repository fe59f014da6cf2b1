// Plates and names identify cars and people, so what's typed is brought to one spelling. That's
// because a change finds its plate or its driver letter for letter. Only a driver's addition goes
// by `name_key`, so that nobody is listed twice.
import unicode
import ./terms { Address, Car, Driver, Terms }

// Invisible characters stay, since some scripts need them to join or part letters.
pub fn tidy(typed: Str) -> Text {
  unicode.words(typed).filter(word => not visible(word).is_empty()).join(" ")
}

// Text that's pasted from a message may have marks for direction, or soft hyphens.
fn visible(typed: Str) -> Text {
  var kept = ""
  for c in typed.chars {
    if not unicode.is_default_ignorable(c) { kept.push_char(c) }
  }

  kept
}

// Text that's pasted from a document may have any kind of dash, or a minus sign.
fn is_dash(c: Char) -> Bool { unicode.category(c) is :dash_punctuation or c == '−' }

fn plain_plate(typed: Str) -> Text {
  var plate = ""
  for c in unicode.upper(tidy(unicode.nfkc(visible(typed)))).chars {
    if c != ' ' and not is_dash(c) { plate.push_char(c) }
  }

  plate
}

// A plate that any of these terms have is spelled as the first of them spells it, since an earlier
// version of the page may have saved it untidied.
pub fn car(typed: Car, known: [Terms] = []) -> Car {
  plate = plain_plate(typed.plate)
  holder =
    known.flat_map(terms => terms.vehicles).first_where(it => plain_plate(it.car.plate) == plate)
  Car { ..typed, plate: holder?.car.plate else plate, model: tidy(visible(typed.model)) }
}

// Two spellings of one name have the same key.
pub fn name_key(name: Str) -> Text {
  var plain = ""
  for c in tidy(visible(name)).chars {
    plain.push_char(if is_dash(c) { '-' } else if c == '’' { '\'' } else { c })
  }

  unicode.name_key(plain)
}

// A name that any of these terms have is spelled as the first of them spells it.
pub fn driver(typed: Driver, known: [Terms]) -> Driver {
  key = name_key(typed.name)
  namesake = known.flat_map(terms => terms.drivers).first_where(it => name_key(it.name) == key)
  Driver { ..typed, name: namesake?.name else tidy(typed.name) }
}

pub fn address(typed: Address) -> Address { Address { ..typed, street: tidy(typed.street) } }
