import ./fixtures { civic, opening }

test "a plate loses its spaces, dashes and lower case" {
  expect car(Car { plate: " civ-1 ", model: " Civic ", body: :sedan }) == civic
  expect car(Car { ..civic, plate: " - " }).plate == ""
}

test "a name that's known keeps its spelling, and the age is as it was typed" {
  expect driver(Driver { name: " aNN ", age: :young }, [opening])
    == Driver { name: "Ann", age: :young }
  expect driver(Driver { name: "Ann   de Vries", age: :adult }, [opening]).name == "Ann de Vries"
}

test "the spaces and dashes in pasted text count as plain ones" {
  for gap in ["\u{a0}", "\u{202f}", "\u{2010}", "\u{2011}", "–", "—", "−"] {
    expect car(Car { ..civic, plate: "CIV{gap}1" }).plate == "CIV1"
  }

  // A name that was saved with such a space is still found.
  for saved in ["Ann Lee", "Ann\u{a0}Lee"] {
    known = Terms(civic, :liability, Driver { name: saved, age: :adult }, opening.address)
    for name in ["ann lee", "ann\u{a0}lee"] {
      expect driver(Driver { name, age: :adult }, [known]).name == saved
    }
  }
}
