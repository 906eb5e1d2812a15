// How a scene gets its people. Ann's address is ann@example.com, and every password is the same.
import calls { ExportCall }
import server/scenarios {
  Checkpoint, TestClient, anonymous, as_user, becomes_true, checkpoint, last_as_reply,
}
import ../account
import ../guardians { Newcomer }
import ../people
import ../reset
import ../roles { Role }
import ../rows { Name, Phone, Relation }

fn address_of(name: Str) -> Text { "{name.lower_ascii()}@example.com" }

// The settings in `play` add an admin, who is `signed_in("admin")`.
pub fn signed_in(name: Str) -> TestClient {
  signing_in = Server.account.sign_in("{name}@example.com", "a-password")
  as_user(name).with_login(anonymous().post_call(signing_in))
}

pub fn id_of(staff: TestClient, name: Str) -> Text {
  everyone = staff.send(Server.people.list())
  copy (everyone.first_where(it => it.email == address_of(name)) else panic("not listed")).id
}

// Returns the code in the newest mail to them, which starts with a link that ends in it.
pub fn mailed_code(name: Str, since: Checkpoint) -> Text {
  to_them: Text = "MAIL {address_of(name)}"
  expect becomes_true(20s, () => not since.outgoing_calls(to_them).is_empty())
  line = copy last_as_reply(since.outgoing_calls(to_them)).body.lines()[0]
  Text(line.cut('#').1 else line)
}

// ## An invitation, a step at a time

// The link that someone has been mailed, which ends in `code`.
pub data Link { name: Text, code: Text }

pub fn invite(sender: TestClient, name: Str, role: Role) -> Link {
  sent(sender, name, Server.people.invite(name, address_of(name), role))
}

pub fn invite_guardian(
  sender: TestClient,
  child_id: Str,
  name: Name,
  relation: Relation,
  phone: Phone = "",
) -> Link {
  newcomer = Newcomer { name, email: address_of(name), phone, relation }
  sent(sender, name, Server.guardians.invite(child_id, newcomer))
}

fn sent(sender: TestClient, name: Str, inviting: ExportCall<()>) -> Link {
  since = checkpoint()
  sender.send(inviting)
  Link { name, code: mailed_code(name, since) }
}

// Follows the link, and returns them signed in.
pub fn accept(link: Link) -> TestClient {
  anonymous().send(Server.reset.set_password(link.code, "a-password"))
  signed_in(link.name)
}

// ## Both steps at once
// Each of these returns someone who has accepted, and their account's id.

pub fn invited(name: Str, role: Role = :guardian) -> (TestClient, Text) {
  admin = signed_in("admin")
  (accept(invite(admin, name, role)), id_of(admin, name))
}

pub fn new_guardian(
  desk: TestClient,
  child_id: Str,
  name: Name,
  relation: Relation,
  phone: Phone = "",
) -> (TestClient, Text) {
  (accept(invite_guardian(desk, child_id, name, relation, phone)), id_of(desk, name))
}
