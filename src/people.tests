import test_tabs { css }
import server/scenarios { checkpoint }
import ./account
import ./main { play }
import ./helpers/users { buyer, follow_invitation, id_of, invited, secretary, signed_in }

with scenarios

test "the secretary invites another, makes them a grower, and disables them" with test_tabs {
  play(() => {
    (office, since) = (secretary().open_tab("/"), checkpoint())
    office.click("Members")
    office.click("Invite a member")
    office.type("Their name", "ann")
    office.type("Their email", "ann@example.com")
    office.type("Their role", "Secretary")
    office.click("Send the invitation")
    expect office.texts(css("tbody .badge")) == ["Invited", "Active"]
    follow_invitation("ann", since)

    ann = signed_in("ann")
    expect ann.send(Server.people.list()).size == 2
    office.click("Change ann@example.com")
    office.click("Make a grower")
    expect ann.send(Server.account.profile()).role is :grower
    expect ann.send(Server.people.list()) fails e and e.kind is :forbidden
    office.click("Change ann@example.com")
    office.click("Disable")
    expect office.texts(css("tbody .badge")) == ["Disabled", "Active"]
    office.type("Search", "disabled")
    expect office.texts(css("tbody .badge")) == ["Disabled"]
    expect ann.send(Server.people.list()) fails e and e.kind is :signed_out
  })
}

test "a buyer or a grower can't invite anyone, give a role or disable anyone" {
  play(() => {
    (ann, _, office) = (invited("ann", each(Role.buyer, Role.grower)), buyer("bo"), secretary())
    (ann_id, bo_id) = (id_of(office, "ann"), id_of(office, "bo"))
    expect ann.send(Server.people.invite("cy", "cy@example.com", :buyer)) fails e
      and e.kind is :forbidden
    expect ann.send(Server.people.set_role(ann_id, :secretary)) fails e and e.kind is :forbidden
    expect ann.send(Server.people.set_disabled(bo_id, true)) fails e and e.kind is :forbidden
  })
}

test "a secretary can disable another, even the first, but not themselves" {
  play(() => {
    (ann, first) = (invited("ann", :secretary), secretary())
    ann.send(Server.people.set_disabled(id_of(ann, "secretary"), true))
    expect first.send(Server.people.list()) fails e and e.kind is :signed_out
    expect ann.send(Server.people.set_disabled(id_of(ann, "ann"), true)) fails e
      and e.kind is :forbidden
  })
}
