import test_tabs { css, open_tab }
import server/scenarios { TestClient, anonymous, becomes_true, checkpoint }
import ./account { join_by_form, mailed_code, signed_in }
import ./main { play }
import ./people
import ./reset
import ./roles { Role }

// Returns someone whom the admin has invited, and their account's id.
pub fn invited(name: Str, role: Role = :waiting) -> (TestClient, Text) {
  (admin, since) = (signed_in("admin"), checkpoint())
  admin.send(Server.people.invite(name, "{name}@example.com", role))
  anonymous().send(Server.reset.set_password(mailed_code(name, since), "a-password"))
  (signed_in(name), id_of(admin, name))
}

fn id_of(staff: TestClient, name: Str) -> Text {
  everyone = staff.send(Server.people.list())
  copy (everyone.first_where(it => it.email == "{name}@example.com") else panic("not listed")).id
}

test "an admin invites a drafter, makes them a checker, and disables them"
    with scenarios, test_tabs {
  play(() => {
    (office, since) = (signed_in("admin").open_tab("/account"), checkpoint())
    office.click("People")
    office.type("Their name", "ann")
    office.type("Their email", "ann@example.com")
    office.type("Their role", "Drafter")
    office.click("Invite")
    anonymous().send(Server.reset.set_password(mailed_code("ann", since), "a-password"))

    ann = signed_in("ann")
    expect ann.send(Server.account.me()).allowed == [:see_issued, :see_drafts, :draft]
    office.click("Role of ann@example.com")
    office.click(css("[role=option]", text: "Checker"))
    expect ann.send(Server.account.me()).allowed == [:see_issued, :see_drafts, :issue]
    office.click("Disable ann@example.com")
    expect ann.send(Server.account.me()) fails e and e.kind is :signed_out
  })
}

test "someone who joins sees nothing until an admin gives them a role" with scenarios, test_tabs {
  play(() => {
    (admin, tab) = (signed_in("admin"), open_tab("/"))
    join_by_form(tab, "ann")
    expect tab.is_visible("You've joined. Now ask an admin to give you a role.")
    admin.send(Server.people.set_role(id_of(admin, "ann"), :shop))
    expect becomes_true(15s, () => tab.texts(css("h1")) == ["Jobs"])
  })
}

test "only an admin lists people, invites them or gives a role" with scenarios {
  play(() => {
    ((ann, _), (_, bo_id)) = (invited("ann", :checker), invited("bo", :shop))
    inviting = Server.people.invite("cy", "cy@example.com", :shop)
    expect ann.send(inviting) fails e and e.kind is :forbidden
    expect ann.send(Server.people.list()) fails e and e.kind is :forbidden
    expect ann.send(Server.people.set_role(bo_id, :drafter)) fails e and e.kind is :forbidden
    expect ann.send(Server.people.set_disabled(bo_id, true)) fails e and e.kind is :forbidden
  })
}

test "an admin can disable another, even the first, but not themselves" with scenarios {
  play(() => {
    ((ann, ann_id), first) = (invited("ann", :admin), signed_in("admin"))
    ann.send(Server.people.set_disabled(id_of(ann, "admin"), true))
    expect first.send(Server.people.list()) fails e and e.kind is :signed_out
    expect ann.send(Server.people.set_disabled(ann_id, true)) fails e and e.kind is :forbidden
  })
}
