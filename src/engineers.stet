// An admin invites engineers and removes them. Nobody signs up by themselves, since an account
// can change what steers production routing.
import json { Json }
import server/account { Password }
import server/auth
import server/db { Tx }
import server/http { Anyone, NoLimit, Request, Response }
import server/members
import server/members_sql
import server/password_reset
import server/verbs { Verbs }
import ./access { Admin, Engineer, accounts }
import ./origins

pub fn add_routes(edit router: http.Router<Text>) {
  router.read("GET /engineers", list_engineers)
  router.change("DELETE /engineers/:id", remove_engineer)

  // These hash a password, so they get a longer time limit.
  router.with(members.slow, group => {
    group.write("POST /engineers", invite_engineer)
    group.write("POST /join", join)
    group.write("PUT /password", change_password)
  })
}

data Account is Json { id: Text, name: Text, is_admin: Bool, has_joined: Bool }
data Accounts is Json { items: List<Account> }

fn account_of(member: members.Member) -> Account {
  Account {
    id: member.id,
    name: member.name,
    is_admin: member.role >= access.admin_role,
    has_joined: not member.invited,
  }
}

fn list_engineers(_: Admin) -> Accounts {
  Accounts { items: members_sql.list().items.map(account_of) }
}

data Invitation is Json { name: Text, password: Password }

// The service sends no mail, so the admin hands the code over. A code is never stored, so a retry
// can't be sent the same one. It gets a new one, whatever its idempotency key.
fn invite_engineer(admin: Admin, request: Request, invitation: Invitation) -> Response {
  members.confirm_password(request, http.caller_of_staff(admin), invitation.password, accounts)
  db.transaction(tx => {
    code = auth.new_token()
    permission = members.as_staff(admin)
    member = password_reset.invite_by_hand(edit tx, invitation.name, code, permission, accounts)
    http.json(201, json.encode(account_of(member))).with_token("code", code)
  })
}

// This is 403 unless their role is below the caller's, as an earlier admin's is.
fn remove_engineer(admin: Admin, edit tx: Tx, id: Str) {
  members.remove_account(edit tx, id, members.as_staff(admin), accounts)
}

data Joining is Json { code: Text, password: Password }

// server/password_reset limits the attempts itself.
fn join(_: Anyone<NoLimit>, request: Request, form: Joining) -> Response {
  password_reset.finish(request, form.code, form.password, accounts, (_, _) => http.empty(204))
}

data PasswordChange is Json { old_password: Password, new_password: Password }

// This ends all of their sessions, and the reply has a new one's token.
fn change_password(engineer: Engineer, request: Request, form: PasswordChange) -> Response {
  origins.with_turn(
    request,
    turn => members.new_password(
      request,
      engineer,
      form.old_password,
      form.new_password,
      accounts,
      (tx, member) => {
        turn.start(edit tx, member)
        http.json(200, json.encode(account_of(member)))
      },
    ),
  )
}
