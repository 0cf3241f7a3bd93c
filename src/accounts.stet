// An admin adds accounts, and hands out their tokens.
import error
import json { Json }
import sql { Row }
import server/auth
import server/db { Page, Tx }
import server/http { Created }
import server/owned
import server/row
import server/verbs { Verbs }
import ./access { Admin, Bearer, Role }
import ./market { Code, Name }

pub fn add_routes(edit router: http.Router<Bearer>) {
  router.query("GET /accounts", list_accounts)
  router.change("POST /accounts", add_account)
  router.change("DELETE /accounts/:id/token", end_token)

  // A token is never stored, so a retry can't be sent the same one. It gets a new one.
  router.change("POST /accounts/:id/token", replace_token, key: :ignored)
}

data Account is Json, Row { id: Int, name: Name, role: Role, grower: Code? }

fn list_accounts(admin: Admin, edit tx: Tx, paging: owned.Wanted<500>) -> Page<Account> {
  tx.page<Account>(access.accounts(admin), "id", paging.page())
}

// Several people may have accounts for the same grower.
data NewAccount is Json { name: Name, role: Role, grower: Code? }
data Added is Json, Row { id: Int }

fn add_account(admin: Admin, edit tx: Tx, new: NewAccount) -> Created<Added> {
  error.check(
    (new.role == :grower) == (new.grower is not none),
    "a grower's account has to name its grower, and no other account may",
  )

  if new.grower is some(code) {
    grower = tx.one<Code>("select code from {access.growers_for_admin(admin)} where code = {code}")
    _ = error.check_field("grower", grower, "isn't a known grower")
  }

  Created(row.required(tx.execute_one<Added>("""
    insert into {access.accounts(admin)} (name, role, grower)
    values ({new.name}, {new.role}, {new.grower}) returning *
    """)))
}

fn end_token(admin: Admin, edit tx: Tx, id: Int) { set_token(admin, edit tx, id, none) }

fn replace_token(admin: Admin, edit tx: Tx, id: Int) -> http.Response {
  token = auth.new_token()
  set_token(admin, edit tx, id, token.hash)
  http.json_with_token(201, "token", token)
}

// The account's last token stops working.
fn set_token(admin: Admin, edit tx: Tx, id: Int, hash: [u8; 32]?) {
  if id == access.first_admin {
    fail error.conflict(
      "to end that token, change ADMIN_TOKEN and restart",
      code: "token_is_setting",
    )
  }

  // While this waits for the account, another admin may be ending the caller's own token.
  _ = error.found(tx.find_for_update<Account>(access.accounts(admin), id))
  admin.bearer.check_token(edit tx)
  tx.execute("update {access.accounts(admin)} set token_hash = {hash} where id = {id}")
}
