import server/scenarios { anonymous }
import ./scenes { admin, named, with_server }

with scenarios

test "network staff add a company, under a name of its own" {
  with_server(() => {
    expect anonymous().post("/companies", named("Tala")).status() == 401
    expect admin().post("/companies", named("Tala")).text_at("name") == "Tala"
    expect admin().post("/companies", named("Tala")).text_at("code") == "name_taken"
    expect admin().post("/companies", named(" ")).status() == 400
  })
}

test "names that differ only in case or spaces are different companies" {
  with_server(() => {
    for name in ["Tala", "tala", "Tala "] {
      expect admin().post("/companies", named(name)).status() == 201
    }
  })
}
