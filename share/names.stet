// What makes a name acceptable, for a person and for a place. Whether two names read the same is
// for typed_text.stet to say.
import calls
import ./typed_text

// In characters.
pub const longest_user_name = 100
const longest_place_name = 60

// An account's name, or a seat's.
pub type UserName = Text
  where not it.is_blank() and it.char_count() <= longest_user_name,
    "Enter a name of up to 100 characters."

pub type PlaceName = Text
  where not it.is_blank() and it.char_count() <= longest_place_name,
    "Enter a name of up to 60 characters."

// ## New names
// A new name mustn't read as empty either, as a dash alone does. The types can't say that, since
// earlier releases saved such names.

pub fn check_new_user_name(name: UserName) { check_reads(name, longest_user_name) }
pub fn check_new_place_name(name: PlaceName) { check_reads(name, longest_place_name) }

// A `where` can't share its message, so names.tests checks that this one is the same.
fn check_reads(name: Str, longest: Int) {
  if typed_text.name_key(name).is_empty() {
    fail calls.invalid("Enter a name of up to {longest} characters.", field: "name")
  }
}
