import json
import tasks
import server/scenarios { Reply }
import ./scenes { Firm, add_company, column, named, with_server }

with scenarios

test "a staff code is unique in its company, even once its attendant is inactive" {
  with_server(() => {
    (tala, zuri) = (add_company("Tala"), add_company("Zuri"))
    amina = tala.add_attendant("Amina", 7)
    expect tala.client.patch("/resources/{amina}", `{"is_active":false}`).status() == 200

    baraka = `{"name":"Baraka","staff_code":7}`
    expect tala.client.post("/attendants", baraka).text_at("code") == "staff_code_taken"
    expect zuri.client.post("/attendants", baraka).status() == 201
    expect zuri.client.post("/attendants", `{"name":"Chao","staff_code":0}`).status() == 400
  })
}

test "a device is registered once in the whole network" {
  with_server(() => {
    (tala, zuri) = (add_company("Tala"), add_company("Zuri"))
    phone = `{"name":"Phone","serial":"AB-12"}`
    expect tala.client.post("/devices", phone).status() == 201
    expect zuri.client.post("/devices", phone).text_at("code") == "serial_taken"
    expect zuri.client.post("/devices", phone.replace("AB", "ab")).status() == 400
  })
}

test "a company lists and edits its own attendants and devices" {
  with_server(() => {
    (tala, zuri) = (add_company("Tala"), add_company("Zuri"))
    (amina, _) = (tala.add_attendant("Amina", 7), tala.add_device("Phone"))
    expect column(tala.client.get("/resources?kind=device"), "items", "name") == ["Phone"]
    expect zuri.client.get("/resources/{amina}").status() == 404
    expect zuri.client.patch("/resources/{amina}", named("Mine")).status() == 404

    _ = tala.client.patch("/resources/{amina}", `{"name":"Amina O","is_active":false}`)
    _ = tala.client.patch("/resources/{amina}", `{"is_active":true}`)
    expect column(tala.client.get("/history?resource_id={amina}"), "items", "summary") == [
      "Amina joined, with staff code 7",
      "Amina was renamed Amina O",
      "Amina O was made inactive",
      "Amina O was made active",
    ]
  })
}

test "a staff code has up to six digits, and a serial up to 40 characters" {
  with_server(() => {
    tala = add_company("Tala")
    expect tala.client.post("/attendants", `{"name":"Amina","staff_code":999999}`).status() == 201
    expect tala.client.post("/attendants", `{"name":"Chao","staff_code":1000000}`).status() == 400
    expect register(tala, "A".repeat(40)).status() == 201
    expect register(tala, "A".repeat(41)).status() == 400
  })
}

// ## Hyphens in serials

fn register(firm: Firm, serial: Str) -> Reply {
  firm.client.post("/devices", json.object().put("name", "Phone").put("serial", serial).finish())
}

test "a handset is registered once, however its serial is hyphenated" {
  with_server(() => {
    (tala, zuri) = (add_company("Tala"), add_company("Zuri"))
    id = register(tala, "35-209900-176148-1").int_at("id")
    expect tala.client.get("/resources/{id}").text_at("serial") == "35-209900-176148-1"
    for is_active in [true, false] {
      expect tala.client.patch("/resources/{id}", "\{\"is_active\":{is_active}}").status() == 200
      for reply in [register(zuri, "352099001761481"), register(tala, "3-52099001761481-")] {
        expect reply.status() == 409 and reply.text_at("code") == "serial_taken"
      }
    }

    expect register(tala, "---").status() == 400
    expect register(tala, "35-209900-176148-2").status() == 201
  })
}

test "when two companies register one handset at once, only one succeeds" {
  serials: List<Text> = ["AB-1", each("A-B1", "AB-1")]
  with_server(() => {
    firms = [add_company("Tala"), add_company("Zuri")]
    statuses =
      simulate(only: [], () => tasks.map_index(2, at => register(firms[at], serials[at]).status()))
    expect statuses.sorted() == [201, 409]
  })
}

// So few characters make most serials a spelling of an earlier one.
table Mark | text: Str {
  letter   | "A"
  digit    | "1"
  hyphen   | "-"
}

type Marks = List<Mark> where 1 <= it.size <= 4
data Registration { marks: Marks, is_talas: Bool, is_retired: Bool }
type Registrations = List<Registration> where it.size <= 12

test "a serial is accepted exactly when it names a handset that's new" (tries: Registrations) {
  set_time_limit(5m)
  with_server(() => {
    (tala, zuri) = (add_company("Tala"), add_company("Zuri"))
    var handsets = List<List<Mark>>()
    for Registration { marks, is_talas, is_retired } in tries {
      firm = if is_talas { tala } else { zuri }
      serial = marks.map(mark => mark.text).join("")
      handset = marks.filter(mark => mark is not :hyphen)
      reply = register(firm, serial)
      if handset.is_empty() {
        expect reply.status() == 400
      } else if handsets.has(handset) {
        expect reply.status() == 409 and reply.text_at("code") == "serial_taken"
      } else {
        expect reply.status() == 201 and reply.text_at("serial") == serial
        handsets.push(handset)
        _ = firm.client.patch(
          "/resources/{reply.int_at("id")}",
          "\{\"is_active\":{not is_retired}}",
        )
      }
    }
  })
}
