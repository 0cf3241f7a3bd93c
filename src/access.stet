// Who is calling, and which rows they may reach. A statement takes each table from one of these
// functions, so a handler can't reach one without the caller that it needs.

import error
import json { Json }
import keys
import sql { Row }
import server/auth
import server/db { Tx }
import server/http { SignedIn, Staff }
import server/row_ids
import server/tables
import server/verbs { HasRole }
import ./market { Code }

// ## Callers

// In order of rank, since the library knows a role by its number.
pub type Role = grower | analyst | clerk | admin
pub Role is Json
pub Role is Row

const analyst_rank = 1
const clerk_rank = 2
expect analyst_rank == Int(Role.analyst) and clerk_rank == Int(Role.clerk)

// Each of these also lets in the roles above it.
pub type Analyst = HasRole<Text, analyst_rank>
pub type Clerk = HasRole<Text, clerk_rank>
pub type Admin = Staff<Text>

// The first migration adds this account.
const admin_id: Str = "1"

data TokenOwner is Row { id: Int, role: Role }

// The admin's token is a setting. Every other is stored, as its hash.
pub fn sign_in(request: http.SignInRequest, admin_token: keys.Key) -> auth.SignIn<Text> {
  proof = auth.verify_key("ADMIN_TOKEN", request.bearer(), admin_token) catch e {
    return auth.key_unavailable(e)
  }

  if proof is not none {
    return auth.by_proof_lookup(proof, _ => :found(copy admin_id, Int(Role.admin)))
  }

  auth.by_hash(request.bearer(), hash => {
    owner = Accounts.whole().find_by_token<TokenOwner>("token_hash", hash) else return :unknown
    :found("{owner.id}", Int(owner.role))
  })
}

pub fn account_id(caller: SignedIn<Text>) -> Int {
  caller.id.to_int() else panic("sign_in gives each caller their account's id")
}

// Someone who may see the lots of the grower in the path: that grower, or the auction's staff.
pub check GrowerView { grower: Code }

pub data OfGrower { grower: Code }

pub GrowerView is verbs.Caller<Text> {
  checks = ["own grower or staff"]

  // A rival gets the same 404 as for a grower that doesn't exist.
  fn admit(take by: SignedIn<Text>, given: OfGrower, edit tx: Tx) -> GrowerView {
    grower = if by.role >= analyst_rank {
      tx.one<Code>("select code from {Growers.rows()} where code = {given.grower}")
    } else {
      account = Accounts.readable(by.owner())
      tx.one<Code?>("select grower from {account} where grower = {given.grower}") else none
    }

    GrowerView { grower: error.found(grower) }
  }
}

// ## Tables

pub type Accounts {}

Accounts is tables.OfMember {
  name = "account"
  member_column = "id"
}

pub fn accounts(admin: Admin) -> sql.Writable<Accounts, sql.Everyone> {
  Accounts.whole().for_staff(admin)
}

pub type Families {}
Families is tables.Shared { name = "family" }

pub fn families(_: SignedIn<Text>) -> sql.Rows<Families> { Families.rows().read_only() }
pub fn edit_families(_: Clerk) -> sql.Writable<Families, sql.Everyone> { Families.rows() }

pub type Varieties {}
Varieties is tables.Shared { name = "variety" }

pub fn varieties(_: SignedIn<Text>) -> sql.Rows<Varieties> { Varieties.rows().read_only() }
pub fn edit_varieties(_: Clerk) -> sql.Writable<Varieties, sql.Everyone> { Varieties.rows() }

pub type Growers {}
Growers is tables.Shared { name = "grower" }

pub fn growers(_: Analyst) -> sql.Rows<Growers> { Growers.rows().read_only() }
pub fn growers_for_admin(_: Admin) -> sql.Rows<Growers> { Growers.rows().read_only() }
pub fn edit_growers(_: Clerk) -> sql.Writable<Growers, sql.Everyone> { Growers.rows() }

pub type Batches {}
Batches is tables.Shared { name = "batch" }

// A reply that shows a batch's reference needs an `Id<Batches>`.
pub Batches is row_ids.Table {
  fn column() -> row_ids.Column { Batches.whole().ids_in("reference") }
}

pub fn batches(_: Analyst) -> sql.Rows<Batches> { Batches.rows().read_only() }
pub fn edit_batches(_: Clerk) -> sql.Writable<Batches, sql.Everyone> { Batches.rows() }

pub type Lots {}
Lots is tables.Shared { name = "lot" }

pub fn all_lots(_: Analyst) -> sql.Rows<Lots> { Lots.rows().read_only() }
pub fn edit_lots(_: Clerk) -> sql.Writable<Lots, sql.Everyone> { Lots.rows() }

pub fn grower_lots(view: GrowerView) -> sql.Rows<Lots> {
  Lots.rows().where("grower = {view.grower}").read_only()
}

// This includes the rivals' lots, so package.stet lets only lots.stet call it.
pub fn lots_for_benchmarks(_: GrowerView) -> sql.Rows<Lots> { Lots.rows().read_only() }
