// What a name looks like, and when two are the same. A form shows each `where`'s message. Whether a
// new one may be given is for new_names.stet.
import unicode
import ./visible

// These characters have a meaning in a written tree.
pub const tree_punctuation = ascii_set("(),:;")

pub type SpeciesName = Text
  where is_one_line(it, 40) and it.bytes.find_in(tree_punctuation) is none,
    "Enter a name of up to 40 characters, with no brackets, commas, colons or semicolons."

pub type Title = Text where is_one_line(it, 80), "Enter a name of up to 80 characters."

fn is_one_line(name: Str, max_length: Int) -> Bool {
  not unicode.trim(name).is_empty()
    and name.char_count() <= max_length
    and name.bytes.all(byte => byte >= ' ')
}

// Two people's names are the same if they read the same, in any case.
pub fn reading(name: Str) -> Text { unicode.name_key(visible.words(name)) }

// Two names in a study are the same if their keys are. Phones and word processors curl apostrophes.
pub fn key(name: Str) -> Text {
  spelling(name.replace("‘", "").replace("’", "").replace("ʼ", ""))
}

// Programs that write trees put an underscore for a space, or put the name in quotes.
fn spelling(name: Str) -> Text { reading(name.replace("_", " ").replace("'", "")) }

// Returns `typed` as it's spelled in `names`, or none if it isn't there.
pub fn find(names: [Text], typed: Str) -> Text? {
  // An older study may have two names with one key, so this takes the closer of them.
  if names.has(typed) { return typed }
  wanted = key(typed)
  alike = names.filter(name => key(name) == wanted)
  alike.first_where(name => spelling(name) == spelling(typed)) else try alike.first()
}

expect find(["Mei", "Yi qi"], " YI_QI") == "Yi qi"
expect find(["Mei", "Yi qi"], "Yi") is none
expect find(["Yi qi", "Yi  qi"], "Yi  qi") == "Yi  qi"
expect find(["Xu's", "Xu’s"], "XU’S") == "Xu’s" and find(["Xu’s", "Xu's"], "XU'S") == "Xu's"
expect SpeciesName.of("Mei (juvenile)") is none
expect Title.of("\u{3000}") is none
