// Joining, inviting and signing in.
import server/scenarios {
  anonymous, as_user, becomes_true, checkpoint, Checkpoint, last_as_reply, Reply, TestClient,
}
import ../account
import ../people
import ../reset
import ../roles { Role }

// `Server.FILE.NAME(…)` makes the call that the page would. A client's `send` sends it and returns
// the result, or fails as it would on the page. `post_call` returns the whole reply.
pub fn joined(name: Str) -> TestClient {
  since = checkpoint()
  _ = post_join(name, none)
  as_user(name).with_login(post_join(name, mailed_code(name, since)))
}

pub fn post_join(name: Str, code: Text?) -> Reply {
  anonymous().post_call(Server.account.join(name, "{name}@example.com", "a-password", code))
}

// Returns the code in the newest mail to them, which starts with that or with a link that ends in
// it.
pub fn mailed_code(name: Str, since: Checkpoint) -> Text {
  to_them: Text = "MAIL {name.lower_ascii()}@example.com"
  expect becomes_true(20s, () => not since.outgoing_calls(to_them).is_empty())
  line = copy last_as_reply(since.outgoing_calls(to_them)).body.lines()[0]
  Text(line.cut('#').1 else line)
}

// The settings in `play` add an admin, who is `signed_in("admin")`.
pub fn signed_in(name: Str) -> TestClient {
  signing_in = Server.account.sign_in("{name}@example.com", "a-password")
  as_user(name).with_login(anonymous().post_call(signing_in))
}

// Returns the code in their link. Their address is made from `name`, which is also what they're
// called unless there's a `full_name`.
pub fn send_invitation(
  sender: TestClient,
  name: Str,
  role: Role = :mover,
  full_name: Str? = none,
) -> Text {
  since = checkpoint()
  sender.send(Server.people.invite(full_name else name, "{name}@example.com", role))
  mailed_code(name, since)
}

// Returns someone who has accepted the admin's invitation, and their account's id.
pub fn invited(name: Str, role: Role = :mover, full_name: Str? = none) -> (TestClient, Text) {
  admin = signed_in("admin")
  code = send_invitation(admin, name, role, full_name: full_name)
  anonymous().send(Server.reset.set_password(code, "a-password"))
  (signed_in(name), id_of(admin, name))
}

// Everyone who has an account or an invitation, sorted.
pub fn names(staff: TestClient) -> List<Text> {
  staff.send(Server.people.list()).map(person => person.name).sorted()
}

pub fn id_of(staff: TestClient, name: Str) -> Text {
  everyone = staff.send(Server.people.list())
  copy (everyone.first_where(it => it.email == "{name}@example.com") else panic("not listed")).id
}
