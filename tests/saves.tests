// Reads saves that have had a part cut out.
import json
import rotation { Planner }

// Returns a save without the member at a path. It's still valid JSON.
fn without(save: Str, path: [Str]) -> Text {
  var tree = json.parse(save).tree()
  _ = tree.remove_at(path) else panic("the save has no {path.join(".")}")
  tree.json()
}

test "a save that lacks an option's responses is refused" {
  var planner = Planner()
  for name in ["a", "b"] { planner.add_option(name) }
  planner.record("ann", "a", 9.0)
  planner.record("ann", "b", 3.0)
  damaged = without(json.encode(planner), ["options", "a", "responses"])
  expect json.decode<Planner>(damaged) fails json.Error { .. }
}
