import test_tabs { css, open_tab }
import server/scenarios { TestClient, anonymous, checkpoint, start, wait }
import ./account { facilitator, joined, mailed_code, signed_in }
import ./cast { Cast, gather, give_note }
import ./main { play }
import ./notes
import ./people
import ./reset
import ./roles { Role }
import ./scenes { share_scene }

// Returns someone whom the facilitator has invited, and their account's id.
pub fn invited(name: Str, role: Role = :member) -> (TestClient, Text) {
  (fay, since) = (facilitator(), checkpoint())
  fay.send(Server.people.invite(name, "{name.lower_ascii()}@example.com"))
  anonymous().send(Server.reset.set_password(mailed_code(name, since), "a-password"))
  id = id_of(fay, name)
  if role is not :member { fay.send(Server.people.set_role(id, role)) }
  (signed_in(name), id)
}

pub fn id_of(staff: TestClient, name: Str) -> Text {
  everyone = staff.send(Server.people.list())
  copy (everyone.first_where(it => it.email == "{name.lower_ascii()}@example.com")
    else panic("not listed")).id
}

test "a facilitator invites someone, promotes and demotes them, and switches them off"
    with scenarios, test_tabs {
  play(() => {
    (office, since) = (facilitator().open_tab("/account"), checkpoint())
    office.click("Your menu")
    office.click("People")
    office.type("Their name", "ann")
    office.type("Their email", "ann@example.com")
    expect office.count(css("td .badge")) == 0
    office.click("Invite")
    expect office.texts(css("td .badge")) == ["Invited"]
    anonymous().send(Server.reset.set_password(mailed_code("ann", since), "a-password"))

    ann = signed_in("ann")
    office.click("Change ann@example.com")
    office.click("Make a facilitator")
    office.click("Yes, I trust them")
    expect ann.send(Server.people.list()).size == 2
    office.click("Change ann@example.com")
    office.click("Make a member")
    expect ann.send(Server.people.list()) fails e and e.kind is :forbidden
    office.click("Change ann@example.com")
    office.click("Switch account off")
    expect office.texts(css("td .badge")) == ["Switched off"]
    expect ann.send(Server.people.list()) fails e and e.kind is :signed_out
  })
}

test "a member can't see or change anyone's account, or promote themselves" with scenarios {
  play(() => {
    (ann, _) = (joined("Ann"), joined("Bo"))
    expect ann.send(Server.people.list()) fails e and e.kind is :forbidden
    for person in facilitator().send(Server.people.list()) {
      renaming = Server.people.rename(person.id, Edit.of(person.name, "Mal"))
      expect ann.send(renaming) fails e and e.kind is :forbidden
      expect ann.send(Server.people.set_disabled(person.id, true)) fails e and e.kind is :forbidden
      expect ann.send(Server.people.set_role(person.id, :facilitator)) fails e
        and e.kind is :forbidden
    }
  })
}

test "a facilitator can disable another, even the first, but not themselves" with scenarios {
  play(() => {
    ((ann, ann_id), first) = (invited("ann", :facilitator), facilitator())
    ann.send(Server.people.set_disabled(id_of(ann, "admin"), true))
    expect first.send(Server.people.list()) fails e and e.kind is :signed_out
    expect ann.send(Server.people.set_disabled(ann_id, true)) fails e and e.kind is :forbidden
  })
}

test "the first facilitator gives themselves a name" with scenarios, test_tabs {
  play(() => {
    fay = facilitator()
    tab = fay.open_tab("/people")
    tab.click("Change admin@example.com")
    tab.click("Change name")
    tab.type("What does the group call them?", "Fay")
    tab.click("Save")
    expect fay.send(Server.account.me()).name == "Fay"
  })
}

test "nobody is invited or renamed to a name that someone else has" with scenarios, test_tabs {
  play(() => {
    (fay, (_, ann_id), _) = (facilitator(), invited("Ann"), joined("Bo"))
    (tab, since) = (fay.open_tab("/people"), checkpoint())
    tab.type("Their name", " ann ")
    tab.type("Their email", "annb@example.com")
    tab.click("Invite")
    expect tab.screen().contains("adding an initial")
    wait(1m)
    expect since.outgoing_calls("MAIL annb@example.com").is_empty()
    expect fay.send(Server.people.list()).size == 3

    tab.click("Change bo@example.com")
    tab.click("Change name")
    tab.type("What does the group call them?", "ANN")
    tab.click("Save")
    expect tab.has_text(css("dialog"), "adding an initial")
    expect fay.send(Server.people.rename(ann_id, Edit.of("Ann", "ANN"))) == "ANN"

    for _ in 0..2 {
      before_sending = checkpoint()
      fay.send(Server.people.invite("Ann B", "annb@example.com"))
      _ = mailed_code("annb", before_sending)
    }

    expect names_listed(fay) == ["Facilitator", "ANN", "Bo", "Ann B"]
  })
}

fn names_listed(staff: TestClient) -> List<Text> {
  staff.send(Server.people.list()).map(person => Text(person.name))
}

test "someone who is invited or switched off keeps their name, until the invitation is canceled"
    with scenarios {
  play(() => {
    (fay, (_, bo_id), since) = (facilitator(), invited("Bo"), checkpoint())
    fay.send(Server.people.set_disabled(bo_id, true))
    fay.send(Server.people.invite("Cy", "cy@example.com"))
    fay.send(Server.people.invite("Di", "di@example.com"))
    code = mailed_code("di", since)
    for name in [UserName("bo"), "cy"] {
      for (email, reason) in [("di@example.com", "Di has"), ("eve@example.com", "initial")] {
        expect fay.send(Server.people.invite(name, email)) fails e and e.message.contains(reason)
      }
    }

    // Di's first link still works, since the second invitation was refused.
    anonymous().send(Server.reset.set_password(code, "a-password"))
    fay.send(Server.people.withdraw(id_of(fay, "Cy")))
    fay.send(Server.people.invite("cy", "eve@example.com"))
    expect names_listed(fay) == ["Facilitator", "Bo", "Di", "cy"]
  })
}

test "two people who already share a name keep it, and a third can't have it" {
  var db = State {}
  for id in ["first", "second"] { db.names.put(id, "Ann") }
  expect give_name(edit db, "second", each("Ann", " ann ")) succeeds
  expect give_name(edit db, "third", "Ann") fails _
  expect give_name(edit db, "second", "Ann B") succeeds
  expect give_name(edit db, "second", "Ann") fails _
}

test "a facilitator who is added at start-up gets a name that's free" with scenarios {
  play(() => {
    for name in ["second", "third"] { start(["ADMIN_EMAIL={name}@example.com"]) }
    expect names_listed(signed_in("third")) == ["Facilitator", "Facilitator 2", "Facilitator 3"]
  })
}

// Gives each name and role, as in "Kim facilitator".
fn listed_at(staff: TestClient, email: Str) -> List<Text> {
  there = staff.send(Server.people.list()).filter(person => person.email == email)
  there.map(person => "{person.name} {person.role.name}")
}

test "an invitation to a shared address doesn't take over the one that's waiting there"
    with scenarios, test_tabs {
  does_kim_accept = each(true, false)
  play(() => {
    (fay, ann, bo, at_first) = (facilitator(), joined("Ann"), joined("Bo"), checkpoint())
    note = give_note(bo, share_scene(ann, "The Visit"), :pacing)
    fay.send(Server.people.invite("Kim", "house@example.com"))
    kims_code = mailed_code("house", at_first)
    fay.send(Server.people.set_role(id_of(fay, "house"), :facilitator))

    (tab, refused) = (fay.open_tab("/people"), checkpoint())
    tab.type("Their name", "Lee")
    tab.type("Their email", "House@example.com")
    tab.click("Invite")
    wait(1m)
    expect listed_at(fay, "house@example.com") == ["Kim facilitator"]
    expect tab.has_text(css(".invite"), "Kim has an invitation waiting")
    expect tab.has_text(css(".invite"), "withdraw") and refused.outgoing_calls("MAIL").is_empty()
    if does_kim_accept {
      anonymous().send(Server.reset.set_password(kims_code, "a-password"))
      return
    }

    fay.send(Server.people.invite("kim", "house@example.com"))
    expect mailed_code("house", refused) != kims_code
    expect listed_at(fay, "house@example.com") == ["kim facilitator"]

    tab.click("Change house@example.com")
    tab.click("Cancel invitation")
    withdrawn = checkpoint()
    fay.send(Server.people.invite("Lee", "house@example.com"))
    anonymous().send(Server.reset.set_password(mailed_code("house", withdrawn), "a-password"))
    expect listed_at(fay, "house@example.com") == ["Lee member"]
    expect signed_in("house").send(Server.notes.one(note)) fails e and e.kind is :not_found
  })
}

test "an invitation that's waiting, even an expired one, is only sent again under its own name"
    with scenarios {
  set_time_limit(5m)
  (role, is_expired) = (each(Role.member, :facilitator), each(false, true))
  email: Text = each("house@example.com", "HOUSE@Example.com")
  (name, is_hers): (UserName, Bool) =
    each(("Kim", true), (" KIM ", true), ("Lee", false), ("Kim B", false), ("Facilitator", false))
  play(() => {
    (fay, at_first) = (facilitator(), checkpoint())
    fay.send(Server.people.invite("Kim", "house@example.com"))
    first_code = mailed_code("house", at_first)
    fay.send(Server.people.set_role(id_of(fay, "house"), role))
    if is_expired { wait(169h) }

    again = checkpoint()
    reply = fay.post_call(Server.people.invite(name, email))
    wait(1m)
    expect (reply.status() == 200) == is_hers and (is_hers or reply.body.contains("Kim has"))
    expect listed_at(fay, "house@example.com")
      == ["{if is_hers { name[..] } else { "Kim" }} {role.name}"]
    expect again.outgoing_calls("MAIL").size == if is_hers { 1 } else { 0 }
    accepting = anonymous().post_call(Server.reset.set_password(first_code, "a-password"))
    expect (accepting.status() == 200) == not (is_hers or is_expired)
  })
}

test "an invitation to an address that has already joined adds nobody, and renames nobody"
    with scenarios, test_tabs {
  play(() => {
    Cast { ann, fay, .. } = gather(allowance: 3)
    tab = fay.open_tab("/people")
    listed = tab.texts(css("tbody td"))
    tab.type("Their name", "Zed")
    tab.type("Their email", "ann@example.com")
    tab.click("Invite")
    expect tab.is_visible("That name or email address already has an account.")
    expect tab.texts(css("tbody td")) == listed
    expect names_listed(fay) == ["Facilitator", "Ann", "Bo", "Cy"]
    expect ann.send(Server.account.me()).name == "Ann"
  })
}
