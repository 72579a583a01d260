// The integrator sets up factories.
import json { Json }
import sql { Row }
import server/db { Page, Tx }
import server/http { Created }
import server/row
import server/row_ids { Id }
import server/verbs { Verbs }
import ./access { Factories, Integrator, Member }
import ./inputs { Name, Paging }

pub fn add_routes(edit router: http.Router<Text>) {
  router.change("POST /factories", add_factory)
  router.read("GET /factories", list_factories)
  router.query("GET /factories/:factory", show_factory)
}

data NewFactory is Json { name: Name }
pub data Factory is Json, Row { id: Id<Factories>, name: Text }

fn add_factory(integrator: Integrator, edit tx: Tx, new: NewFactory) -> Created<Factory> {
  Created(
    row.required(
      tx.execute_one<Factory>(
        "insert into {access.all_factories(integrator)} (name) values ({new.name}) returning *"
      )
    )
  )
}

fn list_factories(integrator: Integrator, paging: Paging) -> Page<Factory> {
  db.page<Factory>(access.all_factories(integrator), "id", paging.page())
}

fn show_factory(member: Member, edit tx: Tx) -> Factory {
  row.required(tx.one<Factory>("select * from {access.own_factory(member)}"))
}
