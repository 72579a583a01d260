import keys { KeyChecks }
import server/scenarios
import ./scene { add_factory, integrator, test_keys, with_server }

with scenarios, Keys, KeyChecks = test_keys()

test "an account reaches its own factory, and no other" {
  with_server(() => {
    (north, south) = (add_factory("North"), add_factory("South"))
    expect north.operator.get(north.path).text_at("name") == "North"
    expect south.engineer.get(north.path).status() == 404
    expect north.engineer.get("/factories").status() == 403
    expect integrator().get("/factories").int_at("items.size") == 2
    expect integrator().get("/accounts?factory_id={north.id}").int_at("items.size") == 3
  })
}

test "an account needs a factory" {
  with_server(() => {
    body = `{"factory_id":7,"name":"Ann","role":"engineer"}`
    expect integrator().post("/accounts", body).status() == 404
  })
}

test "a token stops working once it's replaced or revoked" {
  with_server(() => {
    factory = add_factory()
    token_path = "/accounts/{factory.supplier_id}/token"
    (method, status) = each(("POST", 201), ("DELETE", 204))
    expect factory.engineer.call(method, token_path, "").status() == 403
    expect factory.supplier.get(factory.path).status() == 200
    expect integrator().call(method, token_path, "").status() == status
    expect factory.supplier.get(factory.path).status() == 401
  })
}
