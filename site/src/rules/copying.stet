// What a copy of a circuit begins as.
import unicode
import ./blueprint { Blueprint, tidied }
import ./corner_points { with_setting }
import ./corners { find_corners }
import ./limits { is_free, is_taken, name_limit }

// The name with the first free number from 2. A long name is cut short to make room for that.
pub fn name_for_copy(name: Str, taken: [Text]) -> Text {
  claim is_free(result, taken)

  var number = 2
  loop {
    ending = " {number}"
    numbered = tidied(unicode.first_graphemes(name, name_limit.most - ending.size) + ending)
    if not is_taken(numbered, taken) { return numbered }
    number += 1
  }
}

// Gives each point its corner's banking. There's an entry for each corner.
pub fn banked_by_corner(take blueprint: Blueprint, banking: [Int]) -> Blueprint {
  middles = blueprint.middles()
  for i, corner in find_corners(blueprint.track()) {
    blueprint = with_setting(blueprint, middles, corner, :banking, banking[i])
  }

  blueprint
}

expect name_for_copy("Box", ["Box"]) == "Box 2"
expect name_for_copy("Box", ["Box", "Box 2", "Box 4"]) == "Box 3"
expect name_for_copy("Route 66", ["Route 66"]) == "Route 66 2"
expect name_for_copy("é".repeat(40), []) == "é".repeat(38) + " 2"
expect name_for_copy("a".repeat(37) + " bc", []) == "a".repeat(37) + " 2"
