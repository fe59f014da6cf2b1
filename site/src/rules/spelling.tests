import ./fixtures { civic, opening }

test "a plate loses its spaces, dashes and lower case" {
  expect car(Car { plate: " civ-1 ", model: " Civic ", body: :sedan }) == civic
  expect car(Car { ..civic, plate: " - " }).plate == ""
}

test "a name that's known keeps its spelling, and the age is as it was typed" {
  expect driver(Driver { name: " aNN ", age: :young }, [opening])
    == Driver { name: "Ann", age: :young }
  expect driver(Driver { name: "Ann   de Vries", age: :adult }, [opening]).name == "Ann de Vries"
}
