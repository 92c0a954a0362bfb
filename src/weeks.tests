import test_tabs { css, open_blank_tab }
import server/scenarios { wait }
import ./account { facilitator, joined, sign_in_by_form }
import ./cast { Cast, allow, gather, give_note, open_first, subjects_offered }
import ./main { play }
import ./offers

with scenarios

test "a performer says how many notes they can take, and the workshop sees it" with test_tabs {
  play(() => {
    (ann, bo) = (joined("Ann").open_tab("/share"), joined("Bo"))
    ann.type("Name of your scene", "The Visit")
    ann.click("2")
    ann.click("Share it")
    expect bo.open_tab("/").is_visible("Ann can take 2 notes this week.")
    expect bo.open_tab(ann.address()).is_visible("Ann can take 2 notes this week.")

    ann.click("For me")
    expect ann.texts(css("[aria-pressed=true]")) == ["2"]
    ann.click("0")
    expect bo.open_tab("/").is_visible("Ann isn't taking notes this week.")
    expect bo.send(Server.offers.my_week()).allowance is none
  })
}

test "Share a scene starts from this week's number, and keeps it unless another is sent"
    with test_tabs {
  play(() => {
    tab = gather(allowance: 3).ann.open_tab("/")
    picked = css("[aria-pressed=true]")
    tab.click("Share a scene")
    expect tab.texts(picked) == ["3"]
    tab.click("5")
    expect tab.texts(picked) == ["5"]
    tab.click("Cancel")
    tab.click("For me")
    expect tab.texts(picked) == ["3"]

    for link in ["Scenes", "Share a scene"] { tab.click(link) }
    tab.type("Name of your scene", "Night Bus")
    tab.click("Share it")
    expect tab.texts(css("h1")) == ["Night Bus"] and tab.texts(picked) == ["3"]
    expect tab.title() == "Ann's scene"
  })
}

test "an allowance ends on Sunday night, in the time zone that the facilitator set" with test_tabs {
  play(() => {
    ann = joined("Ann")
    tab = open_blank_tab()
    tab.set_time_zone("America/New_York")
    tab.visit("/week")
    sign_in_by_form(tab, "admin", "a-password")
    tab.click("Use America/New_York time")
    tab.close()

    // It's now Monday, just after 04:00 in New York.
    ann.send(Server.weeks.set_allowance(3))
    wait(163h)
    expect ann.send(Server.offers.my_week()).allowance == 3
    wait(1h)
    expect ann.send(Server.offers.my_week()).allowance is none
  })
}

test "only a facilitator sets the time zone, and only to a real one" {
  play(() => {
    expect joined("Ann").send(Server.weeks.set_time_zone("Asia/Tokyo")) fails e
      and e.kind is :forbidden
    expect facilitator().send(Server.weeks.set_time_zone("Narnia")) fails e
      and e.message == "We don't know that time zone."
  })
}

test "a change of time zone doesn't bring back last week's allowance" {
  play(() => {
    Cast { ann, bo, fay, scene, .. } = gather()
    _ = give_note(bo, scene, :pacing)
    allow(ann, 9)
    wait(160h)  // It's Monday in UTC, and still Sunday in Los Angeles.
    allow(ann, 0)
    _ = fay.post_call(Server.weeks.set_time_zone("America/Los_Angeles"))
    expect subjects_offered(ann) == []
  })
}

test "a change of time zone doesn't forget a note that has just been opened" {
  play(() => {
    Cast { ann, bo, fay, scene, .. } = gather()
    _ = give_note(bo, scene, :pacing)
    wait(158h)  // It's Sunday in UTC, and already Monday in Sydney.
    allow(ann, 1)
    open_first(ann)
    _ = fay.post_call(Server.weeks.set_time_zone("Australia/Sydney"))
    expect ann.send(Server.offers.my_week()).opened == 1
  })
}

test "the time zone can be set while the workshop is new, or once both zones are in the same week" {
  play(() => {
    (ann, fay) = (joined("Ann"), facilitator())
    wait(158h)
    fay.send(Server.weeks.set_time_zone("Australia/Sydney"))
    allow(ann, 2)
    moving = Server.weeks.set_time_zone("Europe/London")
    expect fay.send(moving) fails e and e.message.contains("a different week")
    wait(1h)
    fay.send(moving)
    expect ann.send(Server.offers.my_week()).allowance == 2
  })
}
