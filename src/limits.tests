// How long a text can be, and how a bottle can be numbered. The page checks these too, so the tests
// send their own JSON.
import server/scenarios { Reply, TestClient, anonymous }
import ./helpers/party { Party, on_classic_map }
import ./main { play }

with scenarios

// A call's arguments. $value is what's being tried, and `post` fills in the rest.
data Form { call: Str, json: Str }

fn post(party: Party, client: TestClient, form: Form, value: Str) -> Reply {
  body = form.json
    .replace("$value", value)
    .replace("$id", party.id)
    .replace("$code", party.code())
    .replace("$spain", party.place("Spain"))
  client.post("/_calls/{form.call}", body)
}

// Expects a text of this many characters to be taken, and one more to be refused. Each is two
// bytes long.
fn check_limit(party: Party, client: TestClient, form: Form, limit: Int, refusal: Str) {
  too_long = post(party, client, form, "é".repeat(limit + 1))
  expect too_long.status() == 400 and too_long.text_at("message") == refusal
  expect post(party, client, form, "é".repeat(limit)).status() == 200
}

test "a title, a place, a name, a label and a remark are each taken up to their limits" {
  play(() => {
    party = on_classic_map(["Chablis", "Spain"])
    title = Form {
      call: "evenings/plan",
      json: `{"details": {"title": "$value", "date": "2027-03-01", "stakes": "classic"}}`,
    }

    check_limit(party, party.host, title, 80, "Enter a title of up to 80 characters.")

    place = Form { call: "places/add", json: `{"evening_id": "$id", "name": "$value"}` }
    check_limit(party, party.host, place, 60, "Enter a name of up to 60 characters.")

    for (guest, call) in [
      (anonymous(), "guests/walk_in"),
      (party.arrive("Gil"), "guests/take_seat"),
    ] {
      name = Form { call, json: `{"code": "$code", "name": "$value"}` }
      check_limit(party, guest, name, 100, "Enter a name of up to 100 characters.")
    }

    expect party.seated_names() == ["é".repeat(100)]

    label = Form {
      call: "cellar/add",
      json: `{"evening_id":"$id", "number":3, "contents": {"place_id":"$spain", "label":"$value"}}`,
    }

    check_limit(party, party.host, label, 120, "Keep the label to 120 characters.")

    party.pour(1)
    remark = Form {
      call: "guessing/guess",
      json: `{"evening_id": "$id", "number": 1, "place_id": "$spain", "remark": "$value"}`,
    }

    check_limit(party, party.seat("Ann"), remark, 140, "Keep your remark to 140 characters.")
  })
}

test "a bottle's number is from 1 to 99" {
  play(() => {
    party = on_classic_map(["Chablis", "Spain"])
    number = Form {
      call: "cellar/add",
      json: `{"evening_id":"$id", "number":$value, "contents": {"place_id":"$spain", "label":""}}`,
    }

    expect post(party, party.host, number, "99").status() == 200
    for outside in ["0", "100"] {
      reply = post(party, party.host, number, outside)
      expect reply.status() == 400 and reply.text_at("message") == "Enter a number from 1 to 99."
    }
  })
}
