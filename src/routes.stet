// Notes how each file was reached, and passes over the symbolic links that only repeat a table.
import file_details
import system

// How a file was reached, from the way that gives its own name to the one that gives another.
pub type Route = direct | linked_folder | link

// One way to a file. `file` and `table_name` are as in a Source. `place` is its absolute path, with
// no link on the way to its last name.
pub data Found { path: Path, file: Text, table_name: Text, place: Text?, route: Route }

// The limits don't let a link be followed out of its folder, even into another named one. So this
// goes by where each link says that it leads.
pub fn without_links_to_tables(found: [Found]) -> List<Found> {
  var by_place = Map<Text, Found>()
  for file in found {
    if file.place is some(place) { by_place[place] = file }
  }

  found.filter(file => file.route is not :link or not leads_to_table(file, by_place))
}

fn leads_to_table(link: Found, by_place: Map<Text, Found>) -> Bool {
  var step = link, seen = Set<Text>()
  while step.route is :link {
    place = step.place else return false
    if not seen.add(place) { return false }

    // Reading the link as a table will say what's wrong.
    target = file_details.link_target(step.path) catch _ { return false }
    next = place_of_target(place, system.decode_file_name(target)) else return false
    step = by_place.get(next) else return false
  }

  true
}

// Returns none for a `..` after a name, since that name could itself be a link.
fn place_of_target(link_place: Str, target: Str) -> Text? {
  var folder = if target.starts_with("/") { "" } else { link_place.cut_last('/').0 }, below = ""
  for name in target.split('/') {
    match name {
      "" | "." => {}
      ".." if below.is_empty() => folder = folder.cut_last('/').0
      ".." => return none
      else => below.add("/{name}")
    }
  }

  if target.ends_with("/") or target.ends_with("/.") { none } else { "{folder}{below}" }
}
