// Names the folders of studio shots. A name holds the shot's place in the list, and its code. So
// damage to what's saved under the name costs only the chart, as it does for a set shot.
import ./link
import ./shots { Shot }

pub const prefix = "studio/"

data Label { name: Text, place: Int, code: Text }

fn read_label(name: Str) -> Label? {
  (place, code) = (try name.strip_prefix(prefix)).cut('/')
  Label { name, place: try place.to_int(), code: try code }
}

pub fn code_in(name: Str) -> Text? { read_label(name)?.code }

// Returns none if the name isn't a studio shot's, or is damaged.
pub fn shot_named(name: Str) -> Shot? { link.shot_in(try code_in(name)) }

// A name that puts a shot after all of these.
pub fn name_after(names: [Text], code: Str) -> Text {
  last = names.filter_map(name => read_label(name)?.place).max() else 0
  "{prefix}{last + 1}/{code}"
}

// The studio shots' names, as they're listed. Two tabs that haven't heard from each other may give
// two shots one place, or one shot two places, and then only its first counts.
pub fn in_order(names: [Text]) -> List<Text> {
  labels = names.filter_map(read_label).sorted_by(label => (label.place, label.code[..]))
  var listed = List<Text>(), codes = Set<Text>()
  for label in labels {
    if codes.has(label.code) { continue }
    codes.add(label.code)
    listed.push(label.name)
  }

  listed
}

expect in_order(["studio/10/a", "The big drum", "studio/9/c", "studio/9/b", "studio/11/b"])
  == ["studio/9/b", "studio/9/c", "studio/10/a"]

expect name_after(["The big drum", "studio/10/a", "studio/9/b"], "c") == "studio/11/c"
