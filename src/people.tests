import calls { Edit }
import test_tabs
import server/scenarios { TestClient, checkpoint }
import ./account { choose_password, mailed_code, signed_in }
import ./main { play }
import ./people
import ./roles { Role }

// Returns someone whom the head has invited, and their account's id. Their `address`, which is the
// part of their email address before the @, is their name in lower case.
pub fn invited(name: Str, role: Role = :member) -> (TestClient, Text) {
  (address, since) = (name.lower_ascii(), checkpoint())
  invite_as(address, name, role)
  choose_password(address, since)
  (signed_in(address), id_of(signed_in("admin"), address))
}

pub fn invite_as(address: Str, name: Str, role: Role = :member) {
  signed_in("admin").send(Server.people.invite(name, "{address}@example.com", role))
}

pub fn rename_to(address: Str, name: Str) {
  head = signed_in("admin")
  person = listed(head, address)
  _ = head.send(Server.people.rename(person.id, Edit.of(person.name, name)))
}

pub fn names_listed() -> List<Text> {
  signed_in("admin").send(Server.people.list()).map(person => Text(person.name)).sorted()
}

pub fn id_of(staff: TestClient, address: Str) -> Text { listed(staff, address).id }

fn listed(staff: TestClient, address: Str) -> Person {
  everyone = staff.send(Server.people.list())
  copy (everyone.first_where(it => it.email == "{address}@example.com") else panic("not listed"))
}

test "the head invites another head, demotes them, and disables them" with scenarios, test_tabs {
  play(() => {
    (office, since) = (signed_in("admin").open_tab("/"), checkpoint())
    office.click("People")
    office.type("Their name", "ann")
    office.type("Their email", "ann@example.com")
    office.type("Their role", "head")
    office.click("Invite")
    choose_password("ann", since)

    ann = signed_in("ann")
    expect ann.send(Server.people.list()).size == 2
    office.click("Change ann")
    office.click("Make a member")
    expect ann.send(Server.people.list()) fails e and e.kind is :forbidden
    office.click("Change ann")
    office.click("Disable")
    expect ann.send(Server.people.list()) fails e and e.kind is :signed_out
  })
}

test "a member can't invite, rename, promote or disable anyone" with scenarios {
  play(() => {
    ((ann, ann_id), (_, bo_id)) = (invited("ann"), invited("bo"))
    expect ann.send(Server.people.invite("cy", "cy@example.com", :member)) fails e
      and e.kind is :forbidden
    expect ann.send(Server.people.rename(ann_id, Edit.of("ann", "bo"))) fails e
      and e.kind is :forbidden
    expect ann.send(Server.people.set_role(ann_id, :head)) fails e and e.kind is :forbidden
    expect ann.send(Server.people.set_disabled(bo_id, true)) fails e and e.kind is :forbidden
  })
}

test "the head renames themselves" with scenarios, test_tabs {
  play(() => {
    office = signed_in("admin").open_tab("/people")
    office.click("Change Workshop head")
    office.click("Rename")
    office.type("Name", "Hilde Brandt")
    office.click("Save")
    expect office.is_visible("Account of Hilde Brandt")
  })
}

test "a head can disable another, even the first, but not themselves" with scenarios {
  play(() => {
    ((ann, ann_id), first) = (invited("ann", :head), signed_in("admin"))
    ann.send(Server.people.set_disabled(id_of(ann, "admin"), true))
    expect first.send(Server.people.list()) fails e and e.kind is :signed_out
    expect ann.send(Server.people.set_disabled(ann_id, true)) fails e and e.kind is :forbidden
  })
}

// README.md gives this as a limit.
test "an invitation outlasts the head who sent it, unless it's withdrawn" with scenarios {
  is_withdrawn = each(false, true)
  play(() => {
    ((ann, ann_id), head, since) = (invited("ann", :head), signed_in("admin"), checkpoint())
    ann.send(Server.people.invite("Cy", "cy@example.com", :member))
    _ = mailed_code("cy", since)
    head.send(Server.people.set_disabled(ann_id, true))
    if is_withdrawn {
      head.send(Server.people.withdraw(id_of(head, "cy")))
      expect choose_password("cy", since) fails _
    } else {
      choose_password("cy", since)
      expect signed_in("cy").send(Server.account.me()).name == "Cy"
    }
  })
}

test "withdrawing an invitation that has been accepted doesn't cost a member their name"
    with scenarios {
  play(() => {
    ((ann, ann_id), head) = (invited("ann"), signed_in("admin"))
    expect head.send(Server.people.withdraw(ann_id)) fails e and e.code == "in_use"
    expect head.send(Server.people.invite("Amy", "ann@example.com", :member)) fails e
      and e.code == "taken"
    expect ann.send(Server.account.me()).name == "ann"
  })
}

test "the head is told in each form that a name is taken" with scenarios, test_tabs {
  play(() => {
    _ = invited("Ann")
    office = signed_in("admin").open_tab("/people")
    office.type("Their name", "Ann")
    office.type("Their email", "cy@example.com")
    office.click("Invite")
    expect office.is_visible("That name belongs to someone else.")
    expect office.attribute("Their name", "aria-invalid") == "true"

    office.reload()
    office.click("Change Workshop head")
    office.click("Rename")
    office.type("Name", "Ann")
    office.click("Save")
    expect office.is_visible("That name belongs to someone else.")
    expect office.is_visible("Account of Workshop head")
  })
}
