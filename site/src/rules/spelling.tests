import ./fixtures { ann, civic, home, opening }

test "a plate loses its spaces, dashes and lower case" {
  expect car(Car { plate: " civ-1 ", model: " Civic ", body: :sedan }) == civic
  expect car(Car { ..civic, plate: " - " }).plate == ""
}

test "a name that's known keeps its spelling, and the age is as it was typed" {
  expect driver(Driver { name: " aNN ", age: :young }, [opening])
    == Driver { name: "Ann", age: :young }
  expect driver(Driver { name: "Ann   de Vries", age: :adult }, [opening]).name == "Ann de Vries"
}

test "the spaces and dashes in pasted text count as plain ones" {
  for gap in ["\u{a0}", "\u{202f}", "\u{2010}", "\u{2011}", "–", "—", "−"] {
    expect car(Car { ..civic, plate: "CIV{gap}1" }).plate == "CIV1"
  }

  // A name that was saved with such a space is still found.
  for saved in ["Ann Lee", "Ann\u{a0}Lee"] {
    known = Terms(civic, :liability, Driver { name: saved, age: :adult }, opening.address)
    for name in ["ann lee", "ann\u{a0}lee"] {
      expect driver(Driver { name, age: :adult }, [known]).name == saved
    }
  }
}

test "no invisible character makes another plate, model or name, or fills in a field" {
  set_time_limit(120s)
  for code in 0..0xe1000 {
    mark = Char.of(code) else continue
    if not unicode.is_default_ignorable(mark) { continue }
    expect car(Car { ..civic, plate: "CIV{mark}1{mark}", model: "{mark} Civic{mark}" }) == civic
    expect driver(Driver { ..ann, name: "{mark}An{mark}n {mark}" }, [opening]) == ann
    expect driver(Driver { ..ann, name: "{mark}" }, []).name == ""
    expect address(Address { ..home, street: "{mark}" }).street == ""
  }
}

test "text that reads the same is the same plate or name, whichever keyboard typed it" {
  for (one, other) in [("CIV1", "ＣＩＶ１"), ("TÖL1", "TO\u{308}L1")] {
    expect car(Car { ..civic, plate: other }).plate == one
  }

  names: List<Text> = [
    "Ann O'Neil-Lee",
    "Ann O’Neil-Lee",
    "Ann O'Neil\u{2011}Lee",
    "Ann O’Neil–Lee",
  ]
  for saved in names {
    known = Terms(civic, :liability, Driver { ..ann, name: saved }, home)
    for name in names { expect driver(Driver { ..ann, name }, [known]).name == saved }
  }
}

test "a plate that an earlier version saved untidied is still found" {
  saved = Car { ..civic, plate: "CIV\u{a0}–1" }
  expect car(civic, known: [Terms(saved, :liability, ann, home)]) == saved
}

test "a name keeps the invisible characters that its script needs" {
  name = "علی\u{200c}رضا"
  expect driver(Driver { ..ann, name }, [opening]).name == name
}
