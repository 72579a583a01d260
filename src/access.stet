// Who is calling, and which rows they may reach. A statement takes each table from one of these
// functions, and the library adds the factory's condition, so a handler can't forget it.

import error
import json { Json }
import keys
import sql { Row }
import server/auth
import server/db { Tx }
import server/http { SignedIn }
import server/owned
import server/row_ids
import server/tables
import server/verbs
import ./kanban { Stage }

// ## Callers

// The integrator sets up factories and their accounts, and belongs to none of them.
pub type Integrator = http.Staff<Text>

const member_rank = 0
pub const integrator_rank = 1
const integrator_id: Str = "0"  // Accounts are numbered from 1.

data TokenOwner is Row { id: Int }

// The integrator's token is a setting. Every other is stored, as its hash.
pub fn sign_in(request: http.SignInRequest, admin_token: keys.Key) -> auth.SignIn<Text> {
  proof = auth.verify_key("ADMIN_TOKEN", request.bearer(), admin_token) catch e {
    return auth.key_unavailable(e)
  }

  if proof is not none {
    return auth.by_proof_lookup(proof, _ => :found(copy integrator_id, integrator_rank))
  }

  auth.by_hash(request.bearer(), hash => {
    owner = Accounts.whole().find_by_token<TokenOwner>("token_hash", hash) else return :unknown
    :found("{owner.id}", member_rank)
  })
}

pub type Role = engineer | operator | supplier
pub Role is Json
pub Role is Row

data Membership is Row { id: Int, role: Role }
pub data InFactory { factory: Int }

// Someone who has an account at the factory in the path.
pub check Member { factory: owned.TenantOf<FactoryTenant>, pub readonly id: Int, role: Role }

pub Member is verbs.Caller<Text> {
  checks = ["member"]

  // In a change this locks the factory, so what a handler reads stays true until it commits.
  fn admit(take by: SignedIn<Text>, given: InFactory, edit tx: Tx) -> Member {
    (factory, account) = Accounts.admit_in(edit tx, by.owner(), "{given.factory}")
    Member { factory, id: account.id, role: account.role }
  }
}

// Emptying a bin orders a refill, which a supplier mustn't be able to order from itself.
pub fn Member.check_may_scan(self, stage: Stage) {
  if @role == :supplier and stage == :emptied {
    fail error.forbidden("a supplier may not scan a bin as emptied")
  }
}

// A production engineer, who decides what loops and cards the factory has.
pub check Engineer { pub readonly member: Member }

pub Engineer is verbs.Caller<Text> {
  checks = ["member", "engineer"]

  fn admit(take by: SignedIn<Text>, given: InFactory, edit tx: Tx) -> Engineer {
    member = Member.admit(by, given, edit tx)
    if member.role != :engineer { fail error.forbidden("only an engineer may do that") }
    Engineer { member }
  }
}

// ## Tables

pub type FactoryTenant {}
pub FactoryTenant is auth.TenantKind { name = "factory" }

pub type Factories {}

Factories is tables.OfTenant {
  Tenant = FactoryTenant
  name = "factory"
  tenant_column = "id"
}

pub Factories is row_ids.Table {
  Key = Int
  fn column() -> row_ids.Column { Factories.whole().ids_in("id") }
}

pub fn all_factories(integrator: Integrator) -> sql.Writable<Factories, sql.Everyone> {
  Factories.whole().for_staff(integrator)
}

pub fn own_factory(member: Member) -> sql.Rows<Factories> { Factories.readable(member.factory) }

pub type Accounts {}

Accounts is tables.OfTenant {
  Tenant = FactoryTenant
  name = "account"
  tenant_column = "factory_id"
}

Accounts is tables.Admits {
  Row = Membership
  member_column = "id"
}

pub Accounts is row_ids.Table {
  Key = Int
  fn column() -> row_ids.Column { Accounts.whole().ids_in("id") }
}

pub fn all_accounts(integrator: Integrator) -> sql.Writable<Accounts, sql.Everyone> {
  Accounts.whole().for_staff(integrator)
}

// Whether the account is a supplier to the engineer's factory.
pub fn is_supplier(engineer: Engineer, edit tx: Tx, account_id: Int) -> Bool {
  account = tx.find<Membership>(Accounts.readable(engineer.member.factory), account_id)
  account?.role == :supplier
}

pub type Calendars {}

Calendars is tables.OfTenant {
  Tenant = FactoryTenant
  name = "calendar"
  tenant_column = "factory_id"
}

pub Calendars is row_ids.Table {
  Key = Int
  fn column() -> row_ids.Column { Calendars.whole().ids_in("id") }
}

pub fn calendars(engineer: Engineer) -> sql.Writable<Calendars> {
  Calendars.writable(engineer.member.factory)
}

pub type Loops {}

Loops is tables.OfTenant {
  Tenant = FactoryTenant
  name = "parts_loop"
  tenant_column = "factory_id"
}

pub Loops is row_ids.Table {
  Key = Int
  fn column() -> row_ids.Column { Loops.whole().ids_in("id") }
}

// A supplier sees the loops that it supplies, and everyone else sees all of their factory's.
pub fn loops(member: Member) -> sql.Rows<Loops> {
  rows = Loops.readable(member.factory)
  if member.role == :supplier { rows.where("supplier_id = {member.id}") } else { rows }
}

pub fn editable_loops(engineer: Engineer) -> sql.Writable<Loops> {
  Loops.writable(engineer.member.factory)
}

pub type Cards {}

Cards is tables.OfTenant {
  Tenant = FactoryTenant
  name = "card"
  tenant_column = "factory_id"
  fixed = ["loop_id", "code"]
}

pub Cards is row_ids.Table {
  Key = Int
  fn column() -> row_ids.Column { Cards.whole().ids_in("id") }
}

// A loop's cards and refills are for whoever may see the loop, since scanning changes them.
pub fn editable_cards(member: Member) -> sql.Writable<Cards> {
  Cards.writable(member.factory).restrict_to("loop_id in (select id from {loops(member)})")
}

pub fn cards(member: Member) -> sql.Rows<Cards> { editable_cards(member).read_only() }

pub type Refills {}

Refills is tables.OfTenant {
  Tenant = FactoryTenant
  name = "refill"
  tenant_column = "factory_id"
  mentions = ["card_code"]  // Access goes by its loop, which is its card's.
}

pub fn refills(member: Member) -> sql.Writable<Refills> {
  Refills.writable(member.factory).restrict_to("loop_id in (select id from {loops(member)})")
}

// This asks once whether the member may see the loop. `refills` may ask again for each row, which
// is too slow for a report.
pub fn refills_in_loop(member: Member, loop_id: Int) -> sql.Rows<Refills> {
  Refills.readable(member.factory)
    .where("loop_id = {loop_id} and exists (select 1 from {loops(member)} where id = {loop_id})")
}

pub type Scans {}

Scans is tables.OfParent {
  Parent = Cards
  name = "scan"
  parent_column = "card_id"
  owner_column = "factory_id"
}

pub fn scans(member: Member) -> sql.Writable<Scans, sql.Children> {
  Scans.under(editable_cards(member).as_parents()).writable()
}
