// The treasurer adds accounts, and hands out their tokens.
import error
import json { Json }
import sql { Row }
import server/auth
import server/db { Page, Tx }
import server/http { Created }
import server/row
import server/verbs { Verbs }
import ./access { Role, Treasurer, Viewer }
import ./api { Added, Name, Paging }

pub fn add_routes(edit router: access.Router) {
  router.read("GET /accounts", list_accounts)
  router.change("POST /accounts", add_account)

  // A token is never stored, so a retry can't be sent the same one. It gets a new one.
  router.change("POST /accounts/:id/token", replace_token, key: :ignored)
}

// Fails with a 404 unless there's such an account, and the viewer may see it.
pub fn check_exists(edit tx: Tx, viewer: Viewer, id: Int) {
  _ = error.found(tx.one<Int>("select id from {access.accounts(viewer)} where id = {id}"))
}

data Account is Json, Row { id: Int, name: Text, role: Role }

fn list_accounts(viewer: Viewer, paging: Paging) -> Page<Account> {
  db.page<Account>(access.accounts(viewer), "id", paging.page())
}

data NewAccount is Json { name: Name, role: Role }

fn add_account(by: Treasurer, edit tx: Tx, new: NewAccount) -> Created<Added> {
  Created(row.required(tx.execute_one<Added>("""
    insert into {access.accounts_to_edit(by)} (name, role) values ({new.name}, {new.role})
    returning id
    """)))
}

// The account's last token stops working.
fn replace_token(by: Treasurer, edit tx: Tx, id: Int) -> http.Response {
  token = auth.new_token()
  tx.must_change(
    "update {access.accounts_to_edit(by)} set token_hash = {token.hash} where id = {id}"
  )
  http.json_with_token(201, "token", token)
}
