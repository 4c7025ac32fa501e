// The skipper adds accounts, and hands out their tokens.
import error
import json { Json }
import sql { Row }
import server/auth
import server/db { Page, Tx }
import server/http { Created }
import server/owned
import server/row
import server/verbs { Verbs }
import ./access { Crew, Role, Skipper }
import ./units { Name }

pub fn add_routes(edit router: http.Router<access.Bearer>) {
  router.change("POST /accounts", add_account)
  router.read("GET /accounts", list_accounts)

  // A stored reply would say that the token has ended, even if there's been a new one since.
  router.change("DELETE /accounts/:id/token", end_token, key: :ignored)

  // A token is never stored, so a retry can't be sent the same one. It gets a new one.
  router.change("POST /accounts/:id/token", replace_token, key: :ignored)
}

data NewAccount is Json { name: Name, role: Role }
data Added is Json, Row { id: Int }

fn add_account(skipper: Skipper, edit tx: Tx, new: NewAccount) -> Created<Added> {
  Created(row.required(tx.execute_one<Added>("""
    insert into {access.accounts_to_change(skipper)} (name, role) values ({new.name}, {new.role})
    returning *
    """)))
}

data Account is Json, Row { id: Int, name: Text, role: Role }

// Anyone aboard may see who made a record.
fn list_accounts(_: Crew, paging: owned.Wanted<200>) -> Page<Account> {
  rows: sql.Rows<Account> = "select id, name, role from {access.accounts()}"
  db.page<Account>(rows, "id", paging.page())
}

// The account's last token stops working.
fn replace_token(skipper: Skipper, edit tx: Tx, id: Int) -> http.Response {
  token = auth.new_token()
  set_token(skipper, edit tx, id, token.hash)
  http.json_with_token(201, "token", token)
}

// The account is kept, since its records name it.
fn end_token(skipper: Skipper, edit tx: Tx, id: Int) { set_token(skipper, edit tx, id, none) }

fn set_token(skipper: Skipper, edit tx: Tx, id: Int, hash: [u8; 32]?) {
  if id == access.first_skipper_id {
    fail error.conflict(
      "Account 1's token is a setting. To end it, change SKIPPER_TOKEN and restart the server.",
      code: "token_is_a_setting",
    )
  }

  tx.must_change(
    "update {access.accounts_to_change(skipper)} set token_hash = {hash} where id = {id}"
  )
}
