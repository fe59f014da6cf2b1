import json
import ./fixtures { bo, farm, flat, history_of, home, opening }

test "a change takes effect on its own day, and the last of a day's changes wins" {
  history =
    history_of([(100, :move(home, flat)), (200, :move(flat, farm)), (200, :move(farm, home))])
  expect [0, 99, 100, 199, 200, 364].map(day => history.terms_on(day).address)
    == [home, home, flat, flat, home, home]
  expect history.truncated(1) == history_of([(100, :move(home, flat))])
}

test "an entry that was rewritten or withdrawn takes effect as it was decided" {
  entry = Entry { amendment: 1, day: 0, written: :move(farm, flat) }
  expect not entry.is_possible(opening)
  expect Entry { ..entry, decision: :rewrite(:move(home, flat)) }.applied_to(opening).address
    == flat
  expect Entry { ..entry, written: :move(home, flat), decision: :withdraw }.applied_to(opening)
    == opening
}

test "the premium adds up the year's days" {
  expect history_of([]).premium() == 640_00

  // The last 73 days are a fifth of the year, at $180 more.
  expect history_of([(292, :add_driver(bo))]).premium() == 640_00 + 36_00
  expect history_of([(0, :add_driver(bo))]).premium() == 820_00
}

test "a saved history reads back, unless it has been made senseless" {
  history = history_of([(100, :move(home, flat)), (200, :add_driver(bo))])
  saved = json.encode(history)
  expect json.try_decode<History>(saved) == history
  expect json.try_decode<History>(saved.replace("200", "99")) is none
  expect json.try_decode<History>(saved.replace("200", "365")) is none
}
