// Who is calling, and which rows they may reach. A statement takes each table from one of these
// functions, so a handler can't reach one without the caller that it needs.

import error
import json { Json }
import keys
import sql { Row }
import time { Date }
import server/auth
import server/db { Tx }
import server/http { SignedIn }
import server/row_ids
import server/tables
import server/verbs
import ./market { Code }
import ./catalog

// ## Callers

// In order of rank, since the library knows a role by its number.
pub type Role = grower | analyst | clerk | admin
pub Role is Json
pub Role is Row

const grower_rank = 0
const analyst_rank = 1
const clerk_rank = 2
const admin_rank = 3
expect grower_rank == Int(Role.grower) and analyst_rank == Int(Role.analyst)
expect clerk_rank == Int(Role.clerk) and admin_rank == Int(Role.admin)

// Each of these also lets in the roles above it.
pub type AnyAccount = AtLeast<grower_rank>
pub type Analyst = AtLeast<analyst_rank>
pub type Clerk = AtLeast<clerk_rank>
pub type Admin = AtLeast<admin_rank>

// The first migration adds this account, and only ADMIN_TOKEN signs in as it.
pub const first_admin = 1

// Who signed in, and with which token. ADMIN_TOKEN has no hash, since it isn't stored.
pub type Bearer { pub readonly account: Int, token_hash: [u8; 32]? }

fn Bearer.account_id(self) -> Text { "{@account}" }

data TokenOwner is Row { id: Int, role: Role }

// The admin's token is a setting. Every other is stored, as its hash.
pub fn sign_in(request: http.SignInRequest, admin_token: keys.Key) -> auth.SignIn<Bearer> {
  proof = auth.verify_key("ADMIN_TOKEN", request.bearer(), admin_token) catch e {
    return auth.key_unavailable(e)
  }

  if proof is not none {
    admin = Bearer { account: first_admin, token_hash: none }
    return auth.by_proof_lookup_with_id(proof, _ => :found(admin, admin_rank), Bearer.account_id)
  }

  auth.by_hash_with_id(request.bearer(), find_bearer, Bearer.account_id)
}

fn find_bearer(take hash: [u8; 32]) -> auth.LookupResult<Bearer> {
  owner = Accounts.whole().find_by_token<TokenOwner>("token_hash", hash) else return :unknown
  :found(Bearer { account: owner.id, token_hash: hash }, Int(owner.role))
}

// A client can hold back a request's body after it has signed in. So each kind of caller looks for
// its token again, in the request's own transaction.
pub fn Bearer.check_token(self, edit tx: Tx) {
  hash = @token_hash else return
  if tx.one<Int>("select id from {Accounts.rows()} where token_hash = {hash}") is none {
    fail error.new(401, code: "token_ended")
  }
}

pub check AtLeast<rank> { pub readonly bearer: Bearer }

pub AtLeast<rank> is verbs.Caller<Bearer> {
  checks = ["live token"]
  role = rank

  fn admit(take by: SignedIn<Bearer>, _given: (), edit tx: Tx) -> AtLeast<rank> {
    by.id.check_token(edit tx)
    AtLeast { bearer: by.id }
  }
}

// Someone who may see the lots of the grower in the path: that grower, or the auction's staff.
pub check GrowerView { pub readonly bearer: Bearer, pub readonly grower: Code }

pub data OfGrower { grower: Code }

pub GrowerView is verbs.Caller<Bearer> {
  checks = ["live token", "own grower or staff"]

  // A rival gets the same 404 as for a grower that doesn't exist.
  fn admit(take by: SignedIn<Bearer>, given: OfGrower, edit tx: Tx) -> GrowerView {
    by.id.check_token(edit tx)
    grower = if by.role >= analyst_rank {
      tx.one<Code>("select code from {Growers.rows()} where code = {given.grower}")
    } else {
      account = Accounts.rows().where("id = {by.id.account}")
      tx.one<Code?>("select grower from {account} where grower = {given.grower}") else none
    }

    GrowerView { bearer: by.id, grower: error.found(grower) }
  }
}

// A caller who may read lots. Those reads wait for a turn, and then check the token once more.
pub trait Reader: verbs.Caller<Bearer> { signed_in(self) -> Bearer uses nothing }

pub AtLeast<rank> is Reader {
  fn signed_in(self) -> Bearer { @bearer }
}

pub GrowerView is Reader {
  fn signed_in(self) -> Bearer { @bearer }
}

// ## Tables

pub type Accounts {}
Accounts is tables.Shared { name = "account" }

pub fn accounts(_: Admin) -> sql.Writable<Accounts, sql.Everyone> { Accounts.rows() }

pub type Families {}
Families is tables.Shared { name = "family" }

pub fn families(_: Bearer) -> sql.Rows<Families> { Families.rows().read_only() }
pub fn edit_families(_: Clerk) -> sql.Writable<Families, sql.Everyone> { Families.rows() }

pub type Varieties {}
Varieties is tables.Shared { name = "variety" }

pub fn varieties(_: Bearer) -> sql.Rows<Varieties> { Varieties.rows().read_only() }
pub fn edit_varieties(_: Clerk) -> sql.Writable<Varieties, sql.Everyone> { Varieties.rows() }

pub type Growers {}
Growers is tables.Shared { name = "grower" }

pub fn growers(_: Analyst) -> sql.Rows<Growers> { Growers.rows().read_only() }
pub fn growers_for_admin(_: Admin) -> sql.Rows<Growers> { Growers.rows().read_only() }
pub fn edit_growers(_: Clerk) -> sql.Writable<Growers, sql.Everyone> { Growers.rows() }

pub type Batches {}
Batches is tables.Shared { name = "batch" }

// A reply that shows a batch's reference needs an `Id<Batches>`.
pub Batches is row_ids.Table {
  fn column() -> row_ids.Column { Batches.whole().ids_in("reference") }
}

pub fn batches(_: Analyst) -> sql.Rows<Batches> { Batches.rows().read_only() }
pub fn edit_batches(_: Clerk) -> sql.Writable<Batches, sql.Everyone> { Batches.rows() }

pub type Lots {}
Lots is tables.Shared { name = "lot" }

pub fn all_lots(_: Analyst) -> sql.Rows<Lots> { Lots.rows().read_only() }

// A move rewrites lots too, in no set order, so it could deadlock with any other write to them.
pub fn edit_lots(_: Clerk, _: catalog.VarietiesHeld) -> sql.Writable<Lots, sql.Everyone> {
  Lots.rows()
}

pub fn grower_lots(view: GrowerView) -> sql.Rows<Lots> {
  Lots.rows().where("grower = {view.grower}").read_only()
}

// This includes the rivals' lots, so package.stet lets only lots.stet call it. It leaves out the
// days that aren't over, when a grower could watch those lots come in one by one.
pub fn lots_for_benchmarks(_: GrowerView, today: Date) -> sql.Rows<Lots> {
  Lots.rows().where("day < {today}").read_only()
}
