import test_tabs
import server/scenarios { anonymous, becomes_true, checkpoint }
import ./course
import ./reset
import ./helpers/accounts { id_of, invited, joined, mailed_code, signed_in }
import ./helpers/server { play }

test "an instructor invites an assistant, renames them, demotes them, and disables them"
    with scenarios, test_tabs {
  play(() => {
    (office, since) = (signed_in("admin").open_tab("/people"), checkpoint())
    office.click("Invite someone")
    office.type("Their name", "ann")
    office.type("Their email", "ann@example.com")
    office.type("Their role", "assistant")
    office.click("Invite")
    anonymous().send(Server.reset.set_password(mailed_code("ann", since), "a-password"))

    ann = signed_in("ann")
    expect ann.send(Server.people.list()).size == 2
    office.click("Manage ann@example.com")
    office.click("Rename")
    office.type("New name", "Ann Lee")
    office.click("Save")
    expect ann.send(Server.account.me()).name == "Ann Lee"
    office.click("Manage ann@example.com")
    office.click("Make student")
    expect ann.send(Server.people.list()) fails e and e.kind is :forbidden
    office.click("Manage ann@example.com")
    office.click("Disable")
    expect ann.send(Server.people.list()) fails e and e.kind is :signed_out
  })
}

test "someone who joins sees nothing until staff enroll them" with scenarios, test_tabs {
  play(() => {
    (ann, (tom, tom_id)) = (joined("ann"), invited("tom", :assistant))
    expect ann.send(Server.course.outline()) fails e
      and e.message == "You haven't been enrolled yet."
    expect ann.send(Server.people.enroll(id_of(tom, "ann"))) fails e and e.kind is :forbidden
    expect tom.send(Server.people.enroll(tom_id)) fails e and e.kind is :invalid
    (anns_tab, office) = (ann.open_tab("/"), tom.open_tab("/"))
    expect anns_tab.is_visible("You're nearly in")
    office.click("1 person is waiting to be enrolled.")
    office.click("Enroll ann@example.com")
    office.click("ann")
    expect office.address() == "/students/{id_of(tom, "ann")}"
    expect becomes_true(15s, () => not anns_tab.is_visible("You're nearly in"))
    expect ann.send(Server.course.outline()).chain.is_empty()
  })
}

test "an assistant can't rename an instructor" with scenarios {
  play(() => {
    (tom, _) = invited("tom", :assistant)
    renaming = Server.people.rename(id_of(tom, "admin"), Edit.of("Instructor", "Nobody"))
    expect tom.send(renaming) fails e and e.kind is :forbidden
  })
}

test "staff can't give a role, or change their equals or an instructor" with scenarios {
  play(() => {
    ((ann, _), _) = (invited("ann", :assistant), invited("bo", :assistant))
    inviting = Server.people.invite("cy", "cy@example.com", :assistant)
    expect ann.send(inviting) fails e and e.kind is :forbidden
    for person in ann.send(Server.people.list()) {
      expect ann.send(Server.people.set_disabled(person.id, true)) fails e and e.kind is :forbidden
    }
  })
}

test "an instructor can disable another, even the first, but not themselves" with scenarios {
  play(() => {
    ((ann, ann_id), first) = (invited("ann", :instructor), signed_in("admin"))
    ann.send(Server.people.set_disabled(id_of(ann, "admin"), true))
    expect first.send(Server.people.list()) fails e and e.kind is :signed_out
    expect ann.send(Server.people.set_disabled(ann_id, true)) fails e and e.kind is :forbidden
  })
}
