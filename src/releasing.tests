// Marking a held note as read releases it, so a facilitator is asked first.
import test_tabs { BrowserTab, css, in_row }
import server/scenarios { wait }
import ./cast {
  Cast, allow, as_it_stands, gather, give_note, open_first, remove_note, replies_seen_by, reword,
  send_reply, set_switch, subjects_at, subjects_offered, subjects_on, take_back_note,
}
import ./main { play }
import ./moderation
import ./notes
import ./people { id_of, invited }

with scenarios, test_tabs

const confirm = "Yes, mark it as read"
const decline = "Not yet"

fn question(tab: BrowserTab) -> List<Text> { tab.texts(css("dialog h2")) }
fn quotes(tab: BrowserTab) -> List<Text> { tab.texts(css("dialog blockquote")) }

test "a second press in the same spot doesn't release the next held note" {
  play(() => {
    Cast { ann, bo, cy, fay, scene } = gather(allowance: 3, is_switch_on: true)
    _ = (give_note(bo, scene, :pacing, "Slow down."), give_note(cy, scene, :voice, "Speak up."))
    tab = fay.open_tab("/desk")
    tab.click(in_row("Pacing", "Mark as read"))
    expect subjects_offered(ann) == []
    expect question(tab) == ["Release Bo's note to Ann?"] and quotes(tab) == ["Slow down."]
    wait(600ms)
    expect tab.is_disabled(confirm)

    tab.click(confirm)
    wait(600ms)
    tab.click("Mark as read")
    expect question(tab) == ["Release Cy's note to Ann?"] and quotes(tab) == ["Speak up."]
    tab.click(decline)
    expect question(tab) == [] and subjects_offered(ann) == [:pacing]
    expect subjects_at(fay, "/desk") == ["Voice (held)"]

    set_switch(ann, false)
    wait(3s)
    tab.click("Mark as read")
    expect question(tab) == [] and subjects_at(fay, "/desk") == []
  })
}

test "a held note that's replaced or edited under the question isn't released" {
  play(() => {
    Cast { ann, bo, fay, scene, .. } = gather(allowance: 3, is_switch_on: true)
    first = give_note(bo, scene, :pacing, "That pause was the best bit")
    tab = fay.open_tab("/desk")
    tab.click("Mark as read")
    expect subjects_offered(ann) == []
    take_back_note(bo, first)
    second = give_note(bo, scene, :pacing, "That pause was the worst bit")
    wait(3s)
    expect tab.has_text(css("dialog"), "That note has gone")
    expect tab.texts(css("dialog button")) == ["Close"]
    tab.click("Close")
    expect subjects_offered(ann) == []

    tab.click("Mark as read")
    expect quotes(tab) == ["That pause was the worst bit"]
    reword(bo, second, "Give up.")
    wait(3s)
    for _ in 0..2 {
      tab.click(confirm)
      expect tab.has_text(css("dialog"), "That note has changed") and subjects_offered(ann) == []
      wait(1s)
    }
  })
}

test "only the answers that are held are labeled and quoted, and only for a facilitator" {
  play(() => {
    Cast { ann, bo, fay, scene, .. } = gather()
    id = give_note(bo, scene, :pacing)
    allow(ann, 3)
    open_first(ann)
    for (is_switch_on, words) in [(false, "The start"), (true, "The letter")] {
      set_switch(ann, is_switch_on)
      send_reply(ann, id, "Which part?", asks_for_answer: true)
      send_reply(bo, id, words)
    }

    (anns, bos, fays) = (ann.open_tab("/for-me"), bo.open_tab("/from-me"), fay.open_tab("/desk"))
    expect fays.texts(css(".reply .badge, .reply .words"))
      == ["Which part?", "The start", "Which part?", "Held", "The letter"]
    expect bos.is_visible("The start") and bos.is_visible("The letter")
    expect anns.texts(css(".reply .words, .answering"))
      == ["Which part?", "The start", "Which part?", "Waiting for Bo to answer"]
    expect not bos.is_visible("Held") and not anns.is_visible("Held")

    fays.click("Mark as read")
    expect question(fays) == ["Release Bo's answer to Ann?"] and quotes(fays) == ["The letter"]
    expect not replies_seen_by(ann, id).has("The letter")
    fays.click(confirm)
    expect replies_seen_by(ann, id).has("The letter")
  })
}

type Place = to_read | other_tray | scene_page | own_page
type Meanwhile = nothing | new_words | removal

test "wherever a note is held, it's marked only if she confirms and it's still as it was quoted" {
  set_time_limit(5m)
  (place, meanwhile) = (Place.all[each(0..4)], Meanwhile.all[each(0..3)])
  (is_opened, is_confirming) = (each(false, true), each(false, true))
  play(() => {
    everyone = gather(allowance: 3, is_switch_on: true)
    Cast { ann, bo, fay, scene, .. } = everyone
    id = if is_opened { everyone.ask_which_part() } else { give_note(bo, scene, :pacing) }
    held: List<Text> = if is_opened { ["The letter.", "The door."] } else { ["Slow down."] }
    if is_opened {
      for words in held {
        send_reply(bo, id, words)
        send_reply(ann, id, "Which part?", asks_for_answer: true)
      }
    }

    tab = fay.open_tab(match place {
      :to_read => "/desk"
      :other_tray => if is_opened { "/desk?tray=opened" } else { "/desk?tray=sealed" }
      :scene_page => "/scenes/{scene}"
      :own_page => "/notes/{id}"
    })

    tab.click("Mark as read")
    expect fay.send(Server.notes.one(id)).needs_reading and quotes(tab) == held

    // The change reaches the server just before her answer does.
    if is_confirming { tab.set_network(:late_request(1s)) }
    tab.click(if is_confirming { confirm } else { decline })
    match meanwhile {
      :nothing => {}
      :new_words => if is_opened {
        send_reply(bo, id, "Give up.")
      } else {
        reword(bo, id, "Give up.")
      }
      :removal => remove_note(fay, id)
    }

    wait(5s)
    is_marked = not fay.send(Server.notes.one(id)).needs_reading
    expect is_marked == (is_confirming and meanwhile is :nothing)
    if is_confirming and not is_marked {
      expect tab.has_text(
        css("dialog"),
        if meanwhile is :removal { "has gone" } else { "has changed" },
      )
    } else {
      expect question(tab) == []
    }
  })
}

test "one press doesn't mark a note that has become held on its way" {
  play(() => {
    Cast { ann, bo, fay, scene, .. } = gather()
    _ = give_note(bo, scene, :pacing)
    tab = fay.open_tab("/desk")
    tab.set_network(:late_request(1s))
    tab.click("Mark as read")
    set_switch(ann, true)
    wait(5s)
    expect tab.screen().contains("That note is held")
      and subjects_at(fay, "/desk") == ["Pacing (held)"]
  })
}

test "one press still marks a note that has been opened on its way" {
  play(() => {
    Cast { ann, bo, fay, scene, .. } = gather(allowance: 3)
    id = give_note(bo, scene, :pacing)
    tab = fay.open_tab("/desk")
    tab.set_network(:late_request(2s))
    tab.click("Mark as read")
    open_first(ann)
    expect fay.send(Server.notes.one(id)).needs_reading

    tab.set_network(:ok)
    wait(5s)
    expect subjects_on(tab) == [] and not tab.screen().contains("changed")
    expect subjects_at(fay, "/desk") == [] and subjects_at(fay, "/desk?tray=opened") == ["Pacing"]
  })
}

test "confirming marks a note that's no longer held, unless it has been opened meanwhile" {
  is_opened = each(false, true)
  play(() => {
    Cast { ann, bo, fay, scene, .. } = gather(allowance: 3, is_switch_on: true)
    _ = give_note(bo, scene, :pacing)
    tab = fay.open_tab("/desk")
    tab.click("Mark as read")
    set_switch(ann, false)
    if is_opened { open_first(ann) }
    wait(3s)
    tab.click(confirm)
    if is_opened {
      expect tab.is_visible(
        "That note has changed, so it wasn't marked. Close this, and read it again."
      )
      expect subjects_at(fay, "/desk") == ["Pacing"]
    } else {
      expect question(tab) == [] and subjects_on(tab) == [] and subjects_offered(ann) == [:pacing]
    }
  })
}

test "the question quotes two held answers in order, and declining leaves both held" {
  play(() => {
    Cast { ann, bo, fay, scene, .. } = gather(allowance: 3)
    id = give_note(bo, scene, :pacing)
    open_first(ann)
    set_switch(ann, true)
    for (asked, answer) in [("Which part?", "The start"), ("And then?", "The letter")] {
      send_reply(ann, id, asked, asks_for_answer: true)
      send_reply(bo, id, answer)
    }

    tab = fay.open_tab("/desk")
    tab.click("Mark as read")
    expect question(tab) == ["Release Bo's answers to Ann?"]
    expect quotes(tab) == ["The start", "The letter"]
    tab.click(decline)
    expect question(tab) == []
    expect tab.texts(css(".reply .badge, .reply .words"))
      == ["Which part?", "Held", "The start", "And then?", "Held", "The letter"]
    expect ann.open_tab("/for-me").texts(css(".reply .words")) == ["Which part?", "And then?"]
  })
}

test "a facilitator who wrote a held answer as a member sees its label, until the note is removed" {
  play(() => {
    everyone = gather(allowance: 3, is_switch_on: true)
    Cast { bo, fay, .. } = everyone
    id = everyone.ask_which_part()
    send_reply(bo, id, "The letter.")
    fay.send(Server.people.set_role(id_of(fay, "Bo"), :facilitator))
    tabs = [bo, fay].map(reader => reader.open_tab("/notes/{id}"))
    expect tabs.all(tab => tab.texts(css(".reply .badge")) == ["Held"])
    expect bo.send(Server.moderation.release(as_it_stands(bo, id))) fails e and e.kind is :forbidden

    remove_note(fay, id)
    wait(3s)
    expect tabs.all(tab => tab.is_visible("The letter.") and not tab.is_visible("Held"))
  })
}

type Ending = taken_back | demoted | switched_off | back

test "the question stops quoting a note that she can no longer read, or whose screen she has left" {
  ending = Ending.all[each(0..4)]
  play(() => {
    Cast { bo, fay, scene, .. } = gather(allowance: 3, is_switch_on: true)
    ((gus, gus_id), id) = (invited("Gus", :facilitator), give_note(bo, scene, :pacing))
    tab = gus.open_tab(if ending is :back { "/" } else { "/notes/{id}" })
    if ending is :back { tab.click(css(`nav [href="/desk"]`)) }
    tab.click("Mark as read")
    expect quotes(tab) == ["Slow down."]
    match ending {
      :taken_back => take_back_note(bo, id)
      :demoted => fay.send(Server.people.set_role(gus_id, :member))
      :switched_off => fay.send(Server.people.set_disabled(gus_id, true))
      :back => tab.back()
    }

    wait(5s)
    expect not tab.is_visible("Slow down.")
    expect tab.is_visible("That note has gone") == (ending is :taken_back | :demoted)
  })
}
