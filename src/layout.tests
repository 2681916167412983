fn source(dryers: Str = `["D1"]`, recipe: Str = `{}`) -> Text {
  `{"troughs": ["T1"], "trough_grams": 50000, "rollers": ["R1"], `
    + "\"dryers\": {dryers}, \"recipe\": {recipe}}"
}

fn problem(text: Str) -> Text {
  _ = parse(text) catch e { return e.reason }
  "none"
}

test "a recipe only has to give what differs from the default" {
  expect parse(source(recipe: `{"rest_minutes": 90}`)).recipe == Recipe { rest_minutes: 90 }
}

test "a layout that couldn't be worked is refused" {
  expect problem(source(dryers: "[]")).contains("needs at least one name")
  expect problem(source(dryers: `["R1"]`)) == "R1 is named twice"
  expect problem(source(dryers: `["big dryer"]`)).contains("has to be letters")
  expect problem(source(recipe: `{"rest_minute": 90}`)).contains("rest_minute")
  expect problem(source(recipe: `{"dry_minutes": 0}`)).contains("dry_minutes")
  expect problem(source(recipe: `{"wither_min_minutes": 1201}`)).contains("is above")
}
