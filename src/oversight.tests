import test_tabs { BrowserTab, css }
import server/scenarios { TestClient, wait }
import ./account { facilitator, joined }
import ./cast { Cast, allow, gather, give_note, open_first, words_seen_by }
import ./main { play }
import ./people { id_of, invited }
import ./replies
import ./roles { Role }
import ./scenes { share_scene }

with scenarios, test_tabs

// Returns whether the form says that the facilitator can read it. If not, it has to say why not.
fn promises_a_reader(tab: BrowserTab) -> Bool {
  forms = tab.texts(css("form")).join(" ")
  is_promised = forms.contains("The facilitator can read")
  expect forms.contains("no other facilitator is there to check it") != is_promised
  is_promised
}

test "a writer is told when no other facilitator is there to check their note" {
  play(() => {
    Cast { bo, fay, scene, .. } = gather()
    on_fays = bo.open_tab("/scenes/{share_scene(fay, "Warm-up")}")
    on_anns = bo.open_tab("/scenes/{scene}")
    expect not promises_a_reader(on_fays) and promises_a_reader(on_anns)

    fay.send(Server.people.set_role(id_of(fay, "Cy"), :facilitator))
    wait(5s)
    expect promises_a_reader(on_fays) and promises_a_reader(on_anns)

    fay.send(Server.people.set_disabled(id_of(fay, "Cy"), true))
    wait(5s)
    expect not promises_a_reader(on_fays) and promises_a_reader(on_anns)
  })
}

test "the guide gives the exception for a facilitator who performs" {
  play(() => {
    tab = joined("Bo").open_tab("/guide")
    expect tab.screen().contains("no other facilitator is there to check")
  })
}

type Account = on | switched_off | not_yet_accepted

// Adds Gus, and returns his client if he has ever signed in.
fn add_gus(fay: TestClient, role: Role, account: Account) -> TestClient? {
  if account is :not_yet_accepted {
    fay.send(Server.people.invite("Gus", "gus@example.com"))
    fay.send(Server.people.set_role(id_of(fay, "Gus"), role))
    return none
  }

  (gus, id) = invited("Gus", role)
  fay.send(Server.people.set_disabled(id, account is :switched_off))
  gus
}

test "each form promises a reader just when someone else can really read the sealed note" {
  set_time_limit(2m)
  does_fay_perform = each(false, true)
  (role, account) =
    (each(Role.member, :facilitator), each(Account.on, :switched_off, :not_yet_accepted))
  play(() => {
    (fay, bo) = (facilitator(), joined("Bo"))
    gus = add_gus(fay, role, account)
    performer = if does_fay_perform { copy fay } else { joined("Ann") }
    scene = share_scene(performer, "The Visit")
    id = give_note(bo, scene, :pacing)
    is_checked = [some(copy fay), gus].any(other => {
      other is some(reader) and (words_seen_by(reader, scene).size catch _ { 0 }) > 0
    })

    expect promises_a_reader(bo.open_tab("/scenes/{scene}")) == is_checked
    bos = bo.open_tab("/from-me")
    bos.click("Edit")
    expect bos.screen().contains("no other facilitator is there to check it") != is_checked

    allow(performer, 1)
    open_first(performer)
    performer.send(Server.replies.send(id, "Which part?", true))
    for sender in [performer, bo] {
      tab = sender.open_tab("/notes/{id}")
      tab.click("Reply")
      expect promises_a_reader(tab) == is_checked
    }
  })
}
