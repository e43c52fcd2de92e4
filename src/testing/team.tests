// The people in a scene.
//
// `Server.FILE.NAME(…)` makes the call that the page would. A client's `send` sends it and returns
// the result, or fails as it would on the page. `post_call` returns the whole reply.
import server/scenarios {
  Checkpoint, TestClient, anonymous, as_user, becomes_true, checkpoint, last_as_reply,
}
import ../account
import ../people
import ../reset
import ../roles { Role }

// Asha and Vikram are reps, and Meera is their manager.
pub data Team { asha: TestClient, vikram: TestClient, meera: TestClient }

pub fn new_team() -> Team {
  Team { asha: joined("Asha"), vikram: joined("Vikram"), meera: joined("Meera", :manager) }
}

// Returns someone who has accepted the admin's invitation.
pub fn joined(name: Str, role: Role = :rep) -> TestClient { invited(name, role).0 }

// This is `joined`, but also returns their account's id.
pub fn invited(name: Str, role: Role = :rep) -> (TestClient, Text) {
  admin = signed_in("admin")
  accept(send_invitation(admin, name, role))
  (signed_in(name), id_of(admin, name))
}

// The settings in `play` add an admin, who is `signed_in("admin")`.
pub fn signed_in(name: Str) -> TestClient {
  signing_in = Server.account.sign_in(address_of(name), "a-password")
  as_user(name).with_login(anonymous().post_call(signing_in))
}

pub fn address_of(name: Str) -> Text { "{name.lower_ascii()}@example.com" }

// Returns the code in the link that's mailed to them.
pub fn send_invitation(sender: TestClient, name: Str, role: Role = :rep) -> Text {
  since = checkpoint()
  sender.send(Server.people.invite(name, address_of(name), role))
  mailed_code(name, since)
}

pub fn accept(code: Str) {
  anonymous().send(Server.reset.set_password(code, "a-password"))
}

pub fn id_of(staff: TestClient, name: Str) -> Text {
  everyone = staff.send(Server.people.list())
  copy (everyone.first_where(it => it.email == address_of(name)) else panic("not listed")).id
}

// Returns the code in the newest mail to them, which starts with a link that ends in it.
pub fn mailed_code(name: Str, since: Checkpoint) -> Text {
  to_them: Text = "MAIL {address_of(name)}"
  expect becomes_true(20s, () => not since.outgoing_calls(to_them).is_empty())
  line = copy last_as_reply(since.outgoing_calls(to_them)).body.lines()[0]
  Text(line.cut('#').1 else panic("the mail has no link"))
}
