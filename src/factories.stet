// The integrator sets up factories.
import json { Json }
import sql { Row }
import server/db { Tx }
import server/http { Created }
import server/row
import server/row_ids { Id }
import server/verbs { Verbs }
import ./access { Factories, Integrator }
import ./inputs { Name }

pub fn add_routes(edit router: http.Router<Text>) { router.change("POST /factories", add_factory) }

data NewFactory is Json { name: Name }
data Factory is Json, Row { id: Id<Factories>, name: Text }

fn add_factory(integrator: Integrator, edit tx: Tx, new: NewFactory) -> Created<Factory> {
  Created(
    row.required(
      tx.execute_one<Factory>(
        "insert into {access.all_factories(integrator)} (name) values ({new.name}) returning *"
      )
    )
  )
}
