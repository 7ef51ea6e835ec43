// Signing up, signing in, and giving staff their roles.
import json { Json }
import server/db { Tx }
import server/http { Anyone, NoLimit, Request, Response, SignedIn }
import server/members
import server/verbs { Verbs }
import ./access { Admin, Role }
import ./database { accounts }

pub fn add_routes(edit router: http.Router<Text>) {
  // These hash a password, so they get a longer time limit. The library limits their rate.
  router.with(members.slow, group => {
    group.write("POST /sign-up", sign_up)
    group.write("POST /sign-in", sign_in)
  })

  router.write("POST /sign-out", sign_out)
  router.change("PUT /accounts/:id/role", set_role)
}

fn sign_up(_: Anyone<NoLimit>, request: Request) -> Response {
  members.sign_up_by_name(request, accounts)
}

fn sign_in(_: Anyone<NoLimit>, request: Request) -> Response {
  members.log_in_by_name(request, accounts)
}

fn sign_out(caller: SignedIn<Text>, request: Request) -> Response {
  members.log_out(request, caller, accounts)
}

data NewRole is Json { role: Role }

fn set_role(admin: Admin, edit tx: Tx, id: Str, new: NewRole) {
  members.set_role(edit tx, id, Int(new.role), admin.permission_over(id), accounts)
}
