import keys
import server/scenarios { anonymous }
import ./scene { integrator, test_keys, with_server }

with scenarios, Keys, keys.KeyChecks = test_keys()

test "only the integrator sets up a factory" {
  with_server(() => {
    expect anonymous().post("/factories", `{"name":"North"}`).status() == 401
    expect integrator().post("/factories", `{"name":" "}`).status() == 400
    expect integrator().post("/factories", `{"name":"North"}`).text_at("name") == "North"
  })
}
