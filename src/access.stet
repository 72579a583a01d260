// Who is calling, and which rows they may reach. A statement takes each table from one of these
// functions, and the library adds the factory's condition, so a handler can't forget it.

import keys
import sql
import server/auth
import server/http
import server/row_ids
import server/tables

// ## Callers

// The integrator sets up factories and their accounts, and belongs to none of them.
pub type Integrator = http.Staff<Text>

pub const integrator_rank = 1
const integrator_id: Str = "0"  // Accounts are numbered from 1.

pub fn sign_in(request: http.SignInRequest, admin_token: keys.Key) -> auth.SignIn<Text> {
  proof = auth.verify_key("ADMIN_TOKEN", request.bearer(), admin_token) catch e {
    return auth.key_unavailable(e)
  }

  auth.by_proof_lookup(proof, _ => :found(copy integrator_id, integrator_rank))
}

// ## Tables

pub type FactoryTenant {}
pub FactoryTenant is auth.TenantKind { name = "factory" }

pub type Factories {}

Factories is tables.OfTenant {
  Tenant = FactoryTenant
  name = "factory"
  tenant_column = "id"
}

pub Factories is row_ids.Table {
  Key = Int
  fn column() -> row_ids.Column { Factories.whole().ids_in("id") }
}

pub fn all_factories(integrator: Integrator) -> sql.Writable<Factories, sql.Everyone> {
  Factories.whole().for_staff(integrator)
}
