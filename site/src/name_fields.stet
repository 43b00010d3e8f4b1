// How a saved name starts in the field that changes it.
//
// A name is saved as it was typed, with any characters that steer the direction of text. Those
// would turn its field around, so the field starts without them, unless that leaves no name. A form
// calls one of these in its draft's `preset`, so that the difference isn't taken for an edit.
import editing { Draft }
import ../../share/direction { plain_name }
import ../../share/names { PlaceName, UserName }

pub fn show_user_name(edit field: Draft<UserName>, saved: UserName) {
  field.set(UserName.of(plain_name(saved)) else saved)
}

pub fn show_place_name(edit field: Draft<PlaceName>, saved: PlaceName) {
  field.set(PlaceName.of(plain_name(saved)) else saved)
}
