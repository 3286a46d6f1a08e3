// Saves planners and reads them back, whole and damaged. formats.tests has the saved texts.
import json { Json }
import rotation { Planner, Receipt, Reward }
import ./canteen { canteen }
import ./drawn { Diner, Dish }
import ./formats {
  Canteen, SavedCanteen, field_by_itself, first_format, fish_planner, first_format_no_responses,
  without,
}
import ./helpers { planner_with, reopened }

// Returns a planner after Ann has had some dishes. Each may have no response.
fn planner_after(take planner: Planner, reports: [(Dish, i8?)]) -> Planner {
  for (dish, response) in reports {
    if planner.min_rest(dish.name) is none { planner.add_option(dish.name) }
    receipt = planner.record_choice("ann", dish.name)
    if response is some(reward) { planner.record_response(receipt, F64(reward)) }
  }

  planner
}

fn upgraded_planner() -> Planner { json.decode<Planner>(first_format_no_responses) }

test "a planner that's saved and read back is the same" (reports: List<(Diner, Dish, Reward)>) {
  var planner = planner_with(Dish.all.map(dish => (dish.name, Int(dish))))
  for (diner, dish, reward) in reports { planner.record(diner.name, dish.name, reward) }
  restored = reopened(planner)
  expect restored == planner and restored.plan("ann") == planner.plan("ann")
}

test "a receipt can be saved until its response comes" {
  receipt = Receipt { option: "soup", rest: if each(false, true) { 3 } else { none } }
  expect json.decode<Receipt>(json.encode(receipt)) == receipt
}

test "a save is read back after an option that had responses is removed" {
  var planner = json.decode<Planner>(first_format)
  planner.remove_option("soup")
  if each(false, true) { planner.add_option("soup", full_rest: 1) }
  expect reopened(planner) == planner
}

// Adding the turns of the lookahead to this rest once overflowed.
test "the longest rest that a save can hold is planned for" {
  planner = json.decode<Planner>(first_format.replace(`"turns":2`, "\"turns\":{1 << 56}"))
  expect planner.plan("ann") == planner.plan("bob")
}

test "however a planner was saved, it reads back the same by itself or in a saved record" (
  is_upgraded: Bool,
  reports: List<(Dish, i8?)>,
  removes_soup: Bool,
) {
  var planner =
    planner_after(if is_upgraded { upgraded_planner() } else { fish_planner() }, reports)

  // The soup may have had rewards in the first format.
  if removes_soup and planner.min_rest("soup") is not none { planner.remove_option("soup") }
  plain = json.encode(Canteen { planner })
  expect json.decode<Canteen>(plain).planner == planner
  alone = "\{\"planner\":{json.encode(planner)}}"
  for text in [plain, json.encode(SavedCanteen { planner }), alone] {
    expect field_by_itself(text) == planner and json.decode<SavedCanteen>(text).planner == planner
    expect json.decode_saved<SavedCanteen>(text).planner == planner
  }
}

// README.md gives this limit, and both ways round it.
test "a planner that was saved by itself has to be read by itself or in a saved record" {
  planner = fish_planner()
  text = "\{\"planner\":{json.encode(planner)}}"
  expect json.decode<Canteen>(text) fails json.Error { .. }
  expect Canteen { planner: field_by_itself(text) }.planner == planner
  expect json.decode<SavedCanteen>(text).planner == planner
}

test "a damaged save is refused" {
  var planner = planner_with([("soup", 0)])
  for reward in [5.0, 3.0] { planner.record("ann", "soup", reward) }
  (good, bad) = each(
    (`"turns":2`, `"turns":1`),
    (`"rest":0`, `"rest":101`),
    (`"responses":1`, `"responses":4`),
    (`"reward":5`, `"reward":"NaN"`),
    (`"squares":2`, `"squares":-2`),
    (`"lookahead":5`, `"lookahead":50`),
  )

  expect json.try_decode<Planner>(json.encode(planner).replace(good, bad)) is none
}

test "a save whose parts disagree is refused" {
  (good, bad) = each(
    (`"rest":3`, `"rest":9`),
    (`"rest":3`, `"rest":4`),
    (`"full_rest":12`, `"full_rest":11`),
    (`"count":2`, `"count":0`),
    (`"count":2,"mean":2.5,"squares":0.5`, `"count":0,"mean":0,"squares":0`),
    (`"count":2,"mean":2.5,"squares":0.5`, `"count":1,"mean":2,"squares":0`),
  )

  expect json.try_decode<Planner>(first_format.replace(good, bad)) is none
}

// With a mean of 7, a first reward of 0.1 once made `record` panic.
test "a save whose spread has a mean or squares, but no rewards, is refused" {
  (good, bad) = each((`"mean":0`, `"mean":7`), (`"squares":0`, `"squares":7`))
  expect json.try_decode<Planner>(json.encode(Planner()).replace(good, bad)) is none
}

test "a save whose bars or bookings couldn't have been made is refused" {
  var planner = canteen()
  planner.bar_turns("ann", "soup", first: 1, last: 2)
  for turn in [2, 5] { planner.book("ann", "fish", turn) }
  (good, bad) = each(
    (`[5,"fish"]`, `[4,"fish"]`),
    (`[5,"fish"]`, `[5,"cake"]`),
    (`[2,"fish"]`, `[-1,"fish"]`),
    (`[5,"fish"]`, "[{Int.max_value()},\"fish\"]"),
    (`"first":1`, `"first":3`),
    (`"barred":[],`, ""),
  )

  expect json.try_decode<Planner>(json.encode(planner).replace(good, bad)) is none
}

test "a save that lacks an option's responses is refused" {
  var planner = Planner()
  for name in ["a", "b"] { planner.add_option(name) }
  planner.record("ann", "a", 9.0)
  planner.record("ann", "b", 3.0)
  save = json.encode(planner)
  damaged = each(
    without(save, ["options", "a", "responses"]),
    without(save, ["options", "a", "spread"]),
    save.replace(`[{"rest":100,"reward":9,"responses":1}],"count":1`, `[],"count":0`),
  )

  expect json.decode<Planner>(damaged) fails json.Error { .. }
}

test "responses can't be cut out of a save that has bars and bookings either" {
  damaged = without(json.encode(fish_planner()), ["options", "fish", "responses"])
  expect json.decode<Planner>(damaged) fails json.Error { .. }
}

test "a planner from a plain record is refused anywhere if an option's responses are cut out" (
  is_upgraded: Bool,
  reports: [(Dish, i8?); 4],
) {
  // Until it has had a response since the upgrade, the soup looks just as it did in the first
  // format.
  start = if is_upgraded { upgraded_planner() } else { fish_planner() }
  planner = planner_after(start, reports + [(:soup, 5)])
  damaged = without(json.encode(Canteen { planner }), ["planner", "options", "soup", "responses"])
  expect field_by_itself(damaged) fails json.Error { .. }
  expect json.decode<SavedCanteen>(damaged) fails json.Error { .. }
  expect json.decode<Canteen>(damaged) fails json.Error { .. }
}

// Lists the path of every field of every record in a save. An entry of a Map isn't a field, since a
// save with one entry fewer is just another planner's.
fn fields_in(tree: json.Tree, path: [Text]) -> List<List<Text>> {
  is_map = ["options", "audiences", "last_used"].any(name => path.last() == name)
  var found = List<List<Text>>()
  if tree is :object(members) {
    for at, name in members.names {
      if not is_map { found.push(path + [name]) }
      found.append(fields_in(members.values[at], path + [name]))
    }
  } else if tree is :list(items) {
    for at, item in items { found.append(fields_in(item, path + ["{at}"])) }
  }

  found
}

test "with no calendars, a save can only lack an option's version, spread, unanswered or trial" (
  is_upgraded: Bool,
  reports: [(Dish, i8?); 4],
) {
  save =
    json.encode(planner_after(if is_upgraded { upgraded_planner() } else { Planner() }, reports))
  needless = fields_in(json.parse(save).tree(), []).filter(path => {
    json.try_decode<Planner>(without(save, path.map(name => name[..]))) is not none
  })

  // An option in the first format has none of these, and none holds any of a curve.
  expect needless.all(path => {
    path is ["options", _, "stet_version" | "spread" | "unanswered" | "trial"]
  })
}
