// Logging in, and the admin's routes for accounts. Nobody signs up by themselves.
import error
import json { Json }
import server/account { Password }
import server/http { Anyone, NoLimit, Request, Response, SignedIn, Staff }
import server/members
import server/verbs { Verbs }
import ./access { Role }
import ./state { database }

pub fn add_routes(edit router: http.Router<Text>) {
  router.write("POST /logout", log_out)
  router.read("GET /accounts", list)
  router.write("DELETE /accounts/:id", disable)

  // These hash a password, so they get a longer time limit.
  router.with(members.slow, group => {
    group.write("POST /login", log_in)
    group.write("POST /password", change_password)
    group.write("POST /accounts", create)
  })
}

// If the settings add an admin, the earlier ones are disabled. It's one change, so a crash can't
// leave both able to act, or neither.
pub fn replace_admin_from_settings() {
  members.add_admin_from_env_with(
    "ADMIN_NAME",
    "ADMIN_PASSWORD",
    database,
    Role.admin.level,
    (draft, added) => {
      for member in draft.tx.members.list().items {
        if member.role == Role.admin.level and member.id != added.id {
          // Admins rank equally, so it's control of the settings that allows this.
          members.disable(edit draft.tx, member.id, members.allowed_by_app(), database)
        }
      }
    },
  )
}

data AccountView is Json { id: Text, name: Text, role: Role, is_disabled: Bool }

fn view(member: members.Member) -> AccountView {
  role = access.role_at(member.role)
  AccountView { id: member.id, name: member.name, role, is_disabled: member.disabled }
}

// server/members limits the rate of logins itself.
fn log_in(_: Anyone<NoLimit>, request: Request) -> Response {
  login = members.login_in(request, "name")
  members.log_in(request, login, database, (_, member) => http.json_of(200, view(member)))
}

fn log_out(caller: SignedIn<Text>, request: Request) -> Response {
  members.log_out(request, caller, database)
}

data PasswordForm is Json { old_password: Password, new_password: Password }

fn change_password(caller: SignedIn<Text>, request: Request, form: PasswordForm) -> Response {
  members.new_password(
    request,
    caller,
    form.old_password,
    form.new_password,
    database,
    (_, member) => { http.json_of(200, view(member)) },
  )
}

data Accounts is Json { accounts: List<AccountView> }

fn list(_: Staff<Text>) -> Accounts {
  Accounts { accounts: database.members().list().items.map(view) }
}

data AccountForm is Json { name: Text, password: Text, role: Role }

fn create(admin: Staff<Text>, request: Request, form: AccountForm) -> Response {
  // One admin can't disable another, so a stolen session mustn't be able to add one.
  error.check(form.role is not :admin, "An admin can only be added by the server's settings.")
  password = members.hash_password(form.password, database)
  database.write(request, admin, (_, tx) => {
    added = members.add_account(edit tx, form.name, password, database)
    members.set_role(edit tx, added.id, form.role.level, members.as_staff(admin), database)
    http.json_of(201, view(members.Member { ..added.to_member(), role: form.role.level }))
  })
}

// The account is kept, so that nobody else can take a name that's on past runs and overrides.
fn disable(admin: Staff<Text>, request: Request, id: Str) -> Response {
  database.write(request, admin, (_, tx) => {
    members.disable(edit tx, id, members.as_staff(admin), database)
    http.empty(204)
  })
}
