// A saved text in each format that there has been, oldest first, and what it has to open as.
// README.md says what each format added. Never update a text, since users still have ones like it.
import json { Json }
import rotation { Planner, Receipt, Step }
import ./canteen { canteen, usual }
import ./helpers { menu }

// Stet records no versions inside a type that doesn't say `is_saved`.
pub data Canteen is Json { planner: Planner }

pub data SavedCanteen { planner: Planner }

pub SavedCanteen is Json { is_saved = true }

pub fn field_by_itself(record: Str) -> Planner {
  json.parse(record).at("planner").decode<Planner>()
}

// Returns a save without the member at a path. It's still valid JSON.
pub fn without(save: Str, path: [Str]) -> Text {
  var tree = json.parse(save).tree()
  _ = tree.remove_at(path) else panic("the save has no {path.join(".")}")
  tree.json()
}

// The first format has one spread of rewards for all the options. option.tests looks inside the
// planner that it opens as, and removal.tests cures its wild reward.

// As the first release wrote it.
pub const first_format = `{"options":{"soup":{"min_rest":1,"full_rest":3,"responses":{"by_rest":[{"rest":3,"reward":2,"responses":1}],"count":1}},`
  + `"stew":{"min_rest":2,"full_rest":12,"responses":{"by_rest":[{"rest":12,"reward":3,"responses":1}],"count":1}}},`
  + `"audiences":{"ann":{"turns":2,"last_used":{"soup":0,"stew":1}}},`
  + `"spread":{"count":2,"mean":2.5,"squares":0.5},"lookahead":5,"exploration":0.5}`

test "the first format opens the same if its options have a version" {
  versioned = first_format.replace(`"min_rest"`, `"stet_version":2,"min_rest"`)
  expect json.decode<Planner>(versioned) == json.decode<Planner>(first_format)
}

// Written when the default full rest was 10 past the minimum, after rewards of 9, 2 and 7.
const first_format_short_full_rest = `{"options":{"a":{"min_rest":2,"full_rest":12,"responses":{"by_rest":[{"rest":12,"reward":6,"responses":3}],"count":3}}},`
  + `"audiences":{"ann":{"turns":83,"last_used":{"a":82}}},`
  + `"spread":{"count":3,"mean":6,"squares":26},"lookahead":5,"exploration":0.5}`

test "an option in the first format keeps its full rest" {
  var planner = json.decode<Planner>(first_format_short_full_rest)
  expect planner.curve("a")?.steps == [Step { rest: 12, reward: 6.0, responses: 3 }]
  expect planner.rest("ann", "a") == 0

  for _ in 0..50 { planner.skip_turn("ann") }
  planner.record("ann", "a", 10.0)
  expect planner.curve("a")?.steps == [Step { rest: 12, reward: 7.0, responses: 4 }]
}

// With no version, an option may lack its responses, as the pasta does.
pub const first_format_no_responses = `{"options":{"soup":{"min_rest":1,"full_rest":3,"responses":{"by_rest":[{"rest":3,"reward":2,"responses":1}],"count":1}},`
  + `"pasta":{"min_rest":2,"full_rest":12}},`
  + `"audiences":{"ann":{"turns":2,"last_used":{"soup":0,"pasta":1}}},`
  + `"spread":{"count":2,"mean":2.5,"squares":0.5},"lookahead":5,"exploration":0.5}`

test "an option that lacks its responses in the first format has no curve" {
  planner = json.decode<Planner>(first_format_no_responses)
  expect planner.curve("pasta") is none and planner.curve("soup")?.reward_at(3) == 2.0
}

test "the first format opens inside a caller's own record" {
  save = without(first_format_no_responses, ["options", "pasta"])
  expect json.decode<Canteen>("\{\"planner\":{save}}").planner == json.decode<Planner>(save)
}

// Bob has given the cake a wild reward.
pub const first_format_wild_reward =
  `{"options":{"pizza":{"min_rest":0,"full_rest":10,"responses":{"by_rest":[],"count":0}},`
    + `"salad":{"min_rest":0,"full_rest":10,"responses":{"by_rest":[],"count":0}},`
    + `"soup":{"min_rest":0,"full_rest":10,"responses":{"by_rest":[],"count":0}},`
    + `"cake":{"min_rest":0,"full_rest":10,"responses":{"by_rest":[{"rest":10,"reward":1000000,"responses":1}],"count":1}}},`
    + `"audiences":{"bob":{"turns":1,"last_used":{"cake":0}}},`
    + `"spread":{"count":1,"mean":1000000,"squares":0},"lookahead":5,"exploration":0.5}`

// The second format gives each option a spread of its own.

// The canteen, as the last release before bars and bookings wrote it.
const second_format = `{"options":{"fish":{"stet_version":2,"min_rest":2,"full_rest":102,"responses":{"by_rest":[{"rest":102,"reward":9,"responses":1}],"count":1},"spread":{"count":1,"mean":9,"squares":0}},`
  + `"pasta":{"stet_version":2,"min_rest":1,"full_rest":101,"responses":{"by_rest":[{"rest":101,"reward":6,"responses":1}],"count":1},"spread":{"count":1,"mean":6,"squares":0}},`
  + `"soup":{"stet_version":2,"min_rest":0,"full_rest":100,"responses":{"by_rest":[{"rest":100,"reward":3,"responses":1}],"count":1},"spread":{"count":1,"mean":3,"squares":0}}},`
  + `"audiences":{"tom":{"turns":3,"last_used":{"fish":0,"pasta":1,"soup":2}}},`
  + `"spread":{"count":0,"mean":0,"squares":0},"lookahead":5,"exploration":0}`

test "the second format opens with no bars or bookings, and is written back as it was" {
  planner = json.decode<Planner>(second_format)
  expect planner == canteen() and json.encode(planner) == second_format
  for audience in ["ann", "bob"] {
    expect menu(planner, audience) == usual and planner.bookings(audience) == []
  }
}

// The third format adds bars and bookings.

pub fn fish_planner() -> Planner {
  var planner = Planner()
  planner.add_option("fish", min_rest: 2)
  planner.record("ann", "fish", 9.0)
  planner.bar("tom", "fish")
  planner.book("bob", "fish", turn: 3)
  planner
}

// That planner in a plain record, as the last release before retries wrote it.
const third_format_in_record = `{"planner":{"options":{"fish":{"min_rest":2,"full_rest":102,"responses":{"by_rest":[{"rest":102,"reward":9,"responses":1}],"count":1},"spread":{"count":1,"mean":9,"squares":0}}},`
  + `"audiences":{"ann":{"turns":1,"last_used":{"fish":0}}},`
  + `"spread":{"count":0,"mean":0,"squares":0},"lookahead":5,"exploration":0.5,`
  + `"calendars":{"tom":{"now":0,"barred":["fish"],"barred_spans":{},"bookings":[]},`
  + `"bob":{"now":0,"barred":[],"barred_spans":{},"bookings":[[3,"fish"]]}}}}`

test "a planner from a plain record opens by itself, and in a record that's marked as saved" {
  planner = fish_planner()
  text = each(json.encode(Canteen { planner }), third_format_in_record)
  opened = each(field_by_itself(text), json.decode<SavedCanteen>(text).planner)
  expect opened == planner
  for audience in ["ann", "bob", "tom"] { expect opened.plan(audience) == planner.plan(audience) }
}

// The fourth format adds unanswered choices and waits. It's the one that's written today.

const fourth_format = `{"options":{"fish":{"stet_version":2,"min_rest":2,"full_rest":102,"responses":{"by_rest":[{"rest":102,"reward":9,"responses":1}],"count":1},"spread":{"count":1,"mean":9,"squares":0},`
  + `"unanswered":2,"trial":{"rest":0,"turns_waited":1}}},`
  + `"audiences":{"ann":{"turns":2,"last_used":{"fish":1}},"cy":{"turns":1,"last_used":{"fish":0}}},`
  + `"spread":{"count":0,"mean":0,"squares":0},"lookahead":5,"exploration":0.5,"barred":["fish"],`
  + `"calendars":{"tom":{"now":0,"barred":["fish"],"barred_spans":{"fish":[{"first":1,"last":2}]},"bookings":[]},`
  + `"bob":{"now":0,"barred":[],"barred_spans":{},"bookings":[[3,"fish"]]}}}`

test "a planner that has every field is written in the fourth format, and opens from it" {
  var planner = fish_planner()
  planner.bar_for_everyone("fish")
  planner.bar_turns("tom", "fish", first: 1, last: 2)
  for audience in ["ann", "cy"] { planner.record_choice(audience, "fish") }
  expect json.encode(planner) == fourth_format and json.decode<Planner>(fourth_format) == planner
}

test "a receipt has only ever had one format" {
  (receipt, text) = each(
    (Receipt { option: "fish", rest: 0 }, `{"option":"fish","rest":0}`),
    (Receipt { option: "fish", rest: none }, `{"option":"fish"}`),
  )

  expect json.encode(receipt) == text and json.decode<Receipt>(text) == receipt
}
