import test_tabs { css }
import server/scenarios { TestClient, anonymous, checkpoint }
import ./account { mailed_code, secretary, signed_in }
import ./main { play }
import ./reset

with scenarios

// Returns someone whom the secretary has invited, and their account's id.
pub fn invited(name: Str, role: Role = :buyer) -> (TestClient, Text) {
  (office, since) = (secretary(), checkpoint())
  office.send(Server.people.invite(name, "{name}@example.com", role))
  anonymous().send(Server.reset.set_password(mailed_code(name, since), "a-password"))
  (signed_in(name), id_of(office, name))
}

pub fn buyer(name: Str) -> TestClient { invited(name, :buyer).0 }
pub fn grower(name: Str) -> TestClient { invited(name, :grower).0 }

pub fn id_of(office: TestClient, name: Str, domain: Str = "example.com") -> Text {
  everyone = office.send(Server.people.list())
  copy (everyone.first_where(it => it.email == "{name}@{domain}") else panic("not listed")).id
}

test "the secretary invites another, makes them a grower, and disables them" with test_tabs {
  play(() => {
    (office, since) = (secretary().open_tab("/"), checkpoint())
    office.click("Members")
    office.click("Invite a member")
    office.type("Their name", "ann")
    office.type("Their email", "ann@example.com")
    office.type("Their role", "Secretary")
    office.click("Send the invitation")
    expect office.texts(css("tbody .badge")) == ["Invited", "Active"]
    anonymous().send(Server.reset.set_password(mailed_code("ann", since), "a-password"))

    ann = signed_in("ann")
    expect ann.send(Server.people.list()).size == 2
    office.click("Change ann@example.com")
    office.click("Make a grower")
    expect ann.send(Server.account.profile()).role is :grower
    expect ann.send(Server.people.list()) fails e and e.kind is :forbidden
    office.click("Change ann@example.com")
    office.click("Disable")
    expect office.texts(css("tbody .badge")) == ["Disabled", "Active"]
    office.type("Search", "disabled")
    expect office.texts(css("tbody .badge")) == ["Disabled"]
    expect ann.send(Server.people.list()) fails e and e.kind is :signed_out
  })
}

test "a buyer or a grower can't invite anyone, give a role or disable anyone" {
  play(() => {
    ((ann, ann_id), (_, bo_id)) = (invited("ann", each(Role.buyer, Role.grower)), invited("bo"))
    expect ann.send(Server.people.invite("cy", "cy@example.com", :buyer)) fails e
      and e.kind is :forbidden
    expect ann.send(Server.people.set_role(ann_id, :secretary)) fails e and e.kind is :forbidden
    expect ann.send(Server.people.set_disabled(bo_id, true)) fails e and e.kind is :forbidden
  })
}

test "a secretary can disable another, even the first, but not themselves" {
  play(() => {
    ((ann, ann_id), first) = (invited("ann", :secretary), secretary())
    ann.send(Server.people.set_disabled(id_of(ann, "secretary"), true))
    expect first.send(Server.people.list()) fails e and e.kind is :signed_out
    expect ann.send(Server.people.set_disabled(ann_id, true)) fails e and e.kind is :forbidden
  })
}
