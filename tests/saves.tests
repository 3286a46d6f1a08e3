// Reads old saves, and saves that have had a part cut out.
import json { Json }
import rotation { Planner }
import ./drawn { Dish }

// Returns a save without the member at a path. It's still valid JSON.
fn without(save: Str, path: [Str]) -> Text {
  var tree = json.parse(save).tree()
  _ = tree.remove_at(path) else panic("the save has no {path.join(".")}")
  tree.json()
}

test "a save that lacks an option's responses is refused" {
  var planner = Planner()
  for name in ["a", "b"] { planner.add_option(name) }
  planner.record("ann", "a", 9.0)
  planner.record("ann", "b", 3.0)
  save = json.encode(planner)
  damaged = each(
    without(save, ["options", "a", "responses"]),
    without(save, ["options", "a", "spread"]),
    save.replace(`[{"rest":100,"reward":9,"responses":1}],"count":1`, `[],"count":0`),
  )

  expect json.decode<Planner>(damaged) fails json.Error { .. }
}

// Lists the path of every field of every record in a save. An entry of a Map isn't a field, since a
// save with one entry fewer is just another planner's.
fn fields_in(tree: json.Tree, path: [Text]) -> List<List<Text>> {
  is_map = ["options", "audiences", "last_used"].any(name => path.last() == name)
  var found = List<List<Text>>()
  if tree is :object(members) {
    for at, name in members.names {
      if not is_map { found.push(path + [name]) }
      found.append(fields_in(members.values[at], path + [name]))
    }
  } else if tree is :list(items) {
    for at, item in items { found.append(fields_in(item, path + ["{at}"])) }
  }

  found
}

fn expect_every_field_needed(planner: Planner) {
  save = json.encode(planner)
  needless = fields_in(json.parse(save).tree(), []).filter(path => {
    json.try_decode<Planner>(without(save, path.map(name => name[..]))) is not none
  })

  // An old save's options have none of these, and none holds any of a curve.
  expect needless.all(path => {
    path is ["options", _, "stet_version" | "spread" | "unanswered" | "trial"]
  })
}

// An old save may lack responses, as this one does for the pasta.
const old_save = `{"options":{"soup":{"min_rest":1,"full_rest":3,"responses":{"by_rest":[{"rest":3,"reward":2,"responses":1}],"count":1}},`
  + `"pasta":{"min_rest":2,"full_rest":12}},`
  + `"audiences":{"ann":{"turns":2,"last_used":{"soup":0,"pasta":1}}},`
  + `"spread":{"count":2,"mean":2.5,"squares":0.5},"lookahead":5,"exploration":0.5}`

test "an option that lacks its responses in an old save has no curve" {
  planner = json.decode<Planner>(old_save)
  expect planner.curve("pasta") is none and planner.curve("soup")?.reward_at(3) == 2.0
}

test "no field can be left out of a save, even of a planner that came from an old one" (
  is_from_old_save: Bool,
  reports: [(Dish, i8?); 4],
) {
  var planner = if is_from_old_save { json.decode<Planner>(old_save) } else { Planner() }
  for (dish, response) in reports {
    if planner.min_rest(dish.name) is none { planner.add_option(dish.name) }
    receipt = planner.record_choice("ann", dish.name)
    if response is some(reward) { planner.record_response(receipt, F64(reward)) }
  }

  expect_every_field_needed(planner)
}

// Stet records no versions inside a type that doesn't say `is_saved`.
data Canteen is Json { planner: Planner }

test "an old planner opens inside a caller's own record" {
  save = without(old_save, ["options", "pasta"])
  expect json.decode<Canteen>("\{\"planner\":{save}}").planner == json.decode<Planner>(save)
}

data SavedCanteen { planner: Planner }

SavedCanteen is Json { is_saved = true }

fn fish_planner() -> Planner {
  var planner = Planner()
  planner.add_option("fish", min_rest: 2)
  planner.record("ann", "fish", 9.0)
  planner.bar("tom", "fish")
  planner.book("bob", "fish", turn: 3)
  planner
}

// That planner in a plain record, as the last release before retries wrote it.
const plain_fish = `{"planner":{"options":{"fish":{"min_rest":2,"full_rest":102,"responses":{"by_rest":[{"rest":102,"reward":9,"responses":1}],"count":1},"spread":{"count":1,"mean":9,"squares":0}}},`
  + `"audiences":{"ann":{"turns":1,"last_used":{"fish":0}}},`
  + `"spread":{"count":0,"mean":0,"squares":0},"lookahead":5,"exploration":0.5,`
  + `"calendars":{"tom":{"now":0,"barred":["fish"],"barred_spans":{},"bookings":[]},`
  + `"bob":{"now":0,"barred":[],"barred_spans":{},"bookings":[[3,"fish"]]}}}}`

fn field_by_itself(record: Str) -> Planner { json.parse(record).at("planner").decode<Planner>() }

test "a planner from a plain record opens by itself, and in a record that's marked as saved" {
  planner = fish_planner()
  text = each(json.encode(Canteen { planner }), plain_fish)
  opened = each(field_by_itself(text), json.decode<SavedCanteen>(text).planner)
  expect opened == planner
  for audience in ["ann", "bob", "tom"] { expect opened.plan(audience) == planner.plan(audience) }
}

test "the fish's responses still can't be cut out of a planner that's saved by itself" {
  damaged = without(json.encode(fish_planner()), ["options", "fish", "responses"])
  expect json.decode<Planner>(damaged) fails json.Error { .. }
}

// The reports may have no responses, and the soup may be removed, with an old save's rewards.
fn planner_after(is_from_old_save: Bool, reports: [(Dish, i8?)], removes_soup: Bool) -> Planner {
  var planner = if is_from_old_save { json.decode<Planner>(old_save) } else { fish_planner() }
  for (dish, response) in reports {
    if planner.min_rest(dish.name) is none { planner.add_option(dish.name) }
    receipt = planner.record_choice("ann", dish.name)
    if response is some(reward) { planner.record_response(receipt, F64(reward)) }
  }

  if removes_soup and planner.min_rest("soup") is not none { planner.remove_option("soup") }
  planner
}

test "however a planner was saved, it reads back the same by itself or in a saved record" (
  is_from_old_save: Bool,
  reports: List<(Dish, i8?)>,
  removes_soup: Bool,
) {
  planner = planner_after(is_from_old_save, reports, removes_soup)
  plain = json.encode(Canteen { planner })
  expect json.decode<Canteen>(plain).planner == planner
  alone = "\{\"planner\":{json.encode(planner)}}"
  for text in [plain, json.encode(SavedCanteen { planner }), alone] {
    expect field_by_itself(text) == planner and json.decode<SavedCanteen>(text).planner == planner
    expect json.decode_saved<SavedCanteen>(text).planner == planner
  }
}

test "a planner from a plain record is refused anywhere if an option's responses are cut out" (
  is_from_old_save: Bool,
  reports: [(Dish, i8?); 4],
) {
  // Until it has had a response since the old save, the soup looks just like an old save's option.
  planner = planner_after(is_from_old_save, reports + [(:soup, 5)], removes_soup: false)
  damaged = without(json.encode(Canteen { planner }), ["planner", "options", "soup", "responses"])
  expect field_by_itself(damaged) fails json.Error { .. }
  expect json.decode<SavedCanteen>(damaged) fails json.Error { .. }
  expect json.decode<Canteen>(damaged) fails json.Error { .. }
}

// README.md gives this limit, and both ways round it.
test "a planner that was saved by itself has to be read by itself or in a saved record" {
  planner = fish_planner()
  text = "\{\"planner\":{json.encode(planner)}}"
  expect json.decode<Canteen>(text) fails json.Error { .. }
  expect Canteen { planner: field_by_itself(text) }.planner == planner
  expect json.decode<SavedCanteen>(text).planner == planner
}
