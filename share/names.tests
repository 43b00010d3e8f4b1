import json

test "a name that reads as empty is refused in the words that its type has for an empty one" {
  expect json.decode<UserName>(`""`) fails blank
    and check_new_user_name("–") fails dash
    and dash.message == blank.reason
  expect json.decode<PlaceName>(`""`) fails blank
    and check_new_place_name("–") fails dash
    and dash.message == blank.reason
}
