// Invites members and signs them in. Wherever these take `who`, that's an email address, or just
// a name if it's at example.com.
//
// `Server.FILE.NAME(…)` makes the call that the page would. A client's `send` sends it and returns
// the result, or fails as it would on the page. `post_call` returns the whole reply.
import test_tabs { BrowserTab }
import server/scenarios {
  Checkpoint, TestClient, anonymous, as_user, becomes_true, checkpoint, last_as_reply,
}
import ../account
import ../people
import ../reset
import ../roles { Role }

// Every member has this one, including the secretary and the sample's members.
pub const usual_password = "a-password"

fn address_of(who: Str) -> Text {
  if who.has('@') { Text(who) } else { "{who}@example.com" }
}

// ## Signing in

pub fn signed_in(who: Str, password: Str = usual_password) -> TestClient {
  as_user(who).with_login(anonymous().post_call(Server.account.sign_in(address_of(who), password)))
}

// The settings in `play` add her.
pub fn secretary() -> TestClient { signed_in("secretary") }

// For a test of the page's own form.
pub fn sign_in_by_form(tab: BrowserTab, who: Str, password: Str = usual_password) {
  tab.type("Email", address_of(who))
  tab.type("Password", password)
  tab.click("Sign in")
}

// ## Inviting

// Returns a new member, who is signed in. Give an `email` if the name won't do for one.
pub fn invited(name: account.UserName, role: Role, email: Str? = none) -> TestClient {
  (who, since) = (email else name, checkpoint())
  secretary().send(Server.people.invite(name, address_of(who), role))
  follow_invitation(who, since)
  signed_in(who)
}

pub fn buyer(name: Str) -> TestClient { invited(name, :buyer) }
pub fn grower(name: Str) -> TestClient { invited(name, :grower) }

// Chooses the usual password, by the link that they were mailed.
pub fn follow_invitation(who: Str, since: Checkpoint) {
  anonymous().send(Server.reset.set_password(mailed_code(who, since), usual_password))
}

// The newest mail to them starts with a link that ends in this.
pub fn mailed_code(who: Str, since: Checkpoint) -> Text {
  to_them: Text = "MAIL {address_of(who)}"
  expect becomes_true(20s, () => not since.outgoing_calls(to_them).is_empty())
  link = copy last_as_reply(since.outgoing_calls(to_them)).body.lines()[0]
  Text(link.cut('#').1 else panic("the link has a code"))
}

// ## The roll

pub fn id_of(office: TestClient, who: Str) -> Text {
  everyone = office.send(Server.people.list())
  copy (everyone.first_where(it => it.email == address_of(who)) else panic("not listed")).id
}

pub fn give_role(office: TestClient, who: Str, role: Role) {
  office.send(Server.people.set_role(id_of(office, who), role))
}
