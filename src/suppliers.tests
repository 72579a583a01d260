// Each scene is played in two worlds, which differ only in a loop that a supplier doesn't supply.
// The supplier then tries every route, and has to get the same replies in both. It tries each pair
// of ids that the scene has made, so keep those few.
import keys { KeyChecks }
import server/scenarios { wait }
import server/two_worlds
import ./scene { TestFactory, TestLoop, add_account, add_factory, test_keys, with_server }

with scenarios, Keys, KeyChecks = test_keys()

type Whose = rival | in_house | other_factory

fn add_hidden_loop(factory: TestFactory, whose: Whose) -> TestLoop {
  if whose == :other_factory { return add_factory("South").add_loop("nuts") }

  nuts = factory.add_loop("nuts")
  supplier = if whose == :rival {
    "{add_account(factory.id, "Rival", "supplier").0}"
  } else {
    "null"
  }

  expect factory.engineer.patch(nuts.path, "\{\"supplier_id\":{supplier}}").status() == 200
  nuts
}

// These are separate tests so that they run side by side.
test "a supplier can't tell what happens in a rival's loop" {
  set_time_limit(15m)
  expect_hidden(:rival)
}

test "a supplier can't tell what happens in a loop with no supplier" {
  set_time_limit(15m)
  expect_hidden(:in_house)
}

test "a supplier can't tell what happens in another factory" {
  set_time_limit(15m)
  expect_hidden(:other_factory)
}

fn expect_hidden(whose: Whose) {
  two_worlds.run(with_server, worlds => {
    factory = add_factory()
    (bolts, nuts) = (factory.add_loop(), add_hidden_loop(factory, whose))
    _ = worlds.secretly(owner: nuts.factory.operator, outsiders: [factory.supplier], () => {
      _ = nuts.set("missing_after", 1)
      _ = nuts.add_card("lost", "emptied")
      _ = nuts.add_card("nut")
      nuts.factory.trip("nut", 10, 1)
      nuts.factory.get("missing")
    })

    // Its own rows come later, so that gaps in their ids would show.
    wait(1s)
    _ = bolts.add_card("bolt", "emptied")
    for code in ["lost", "bolt"] {
      for stage in ["emptied", "delivered", "collected"] {
        _ = factory.scan_as(factory.supplier, code, stage, 20)
      }
    }

    worlds.also_get(["loops", "cards", "refills"].map(list => "{factory.path}/{list}?limit=1"))
  })
}

// Loops are numbered in turn, so one that it's given later would tell. README.md allows that.
test "a supplier can't tell that a loop has been set up for a rival" {
  set_time_limit(10m)
  two_worlds.run(with_server, worlds => {
    factory = add_factory()
    _ = factory.add_loop().add_card("bolt", "emptied")
    (rival_id, _) = add_account(factory.id, "Rival", "supplier")
    _ = worlds.secretly(owner: factory.operator, outsiders: [factory.supplier], () => {
      factory.add_loop("nuts").set("supplier_id", rival_id)
    })

    _ = factory.scan_as(factory.supplier, "bolt", "collected", 20)
  })
}
