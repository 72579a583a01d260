// The integrator gives a factory's engineers, operators and suppliers their accounts and tokens.
import error
import json { Json }
import sql { Row }
import server/auth
import server/db { Page, Tx }
import server/http { Created }
import server/row
import server/row_ids { Id }
import server/verbs { Verbs }
import ./access { Accounts, Integrator, Role }
import ./factories { Factory }
import ./inputs { Name, Paging }

pub fn add_routes(edit router: http.Router<Text>) {
  router.change("POST /accounts", add_account)
  router.read("GET /accounts", list_accounts)

  // A token is never stored, so a retry can't be sent the same one. It gets a new one.
  router.change("POST /accounts/:id/token", replace_token, key: :ignored)
  router.change("DELETE /accounts/:id/token", revoke_token)
}

data NewAccount is Json { factory_id: Int, name: Name, role: Role }
data Account is Json, Row { id: Id<Accounts>, factory_id: Int, name: Text, role: Role }

fn add_account(integrator: Integrator, edit tx: Tx, new: NewAccount) -> Created<Account> {
  factory = error.found(tx.find<Factory>(access.all_factories(integrator), new.factory_id))
  Created(row.required(tx.execute_one<Account>("""
    insert into {access.all_accounts(integrator)} (factory_id, name, role)
    values ({factory.id}, {new.name}, {new.role}) returning *
    """)))
}

data Filter is http.Query { factory_id: Int? = none }

fn list_accounts(integrator: Integrator, filter: Filter, paging: Paging) -> Page<Account> {
  var rows = access.all_accounts(integrator)
  if filter.factory_id is some(id) { rows = rows.where("factory_id = {id}") }
  db.page<Account>(rows, "id", paging.page())
}

// The account's last token stops working.
fn replace_token(integrator: Integrator, edit tx: Tx, id: Int) -> http.Response {
  token = auth.new_token()
  tx.must_change(
    "update {access.all_accounts(integrator)} set token_hash = {token.hash} where id = {id}"
  )
  http.json_with_token(201, "token", token)
}

fn revoke_token(integrator: Integrator, edit tx: Tx, id: Int) {
  tx.must_change("update {access.all_accounts(integrator)} set token_hash = null where id = {id}")
}
