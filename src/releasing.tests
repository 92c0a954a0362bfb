// Marking a held note as read releases it, so a facilitator is asked first.
import test_tabs { BrowserTab, css, in_row }
import server/scenarios { wait }
import ./cast {
  Cast, allow, as_written, gather, give_note, open_first, replies_seen_by, reword, send_reply,
  set_switch, subjects_offered, tray_of,
}
import ./main { play }
import ./writing

with scenarios, test_tabs

const confirm = "Yes, mark it as read"
const decline = "Not yet"

// Ann takes 3, and her switch is on.
fn begin() -> Cast {
  everyone = gather()
  allow(everyone.ann, 3)
  set_switch(everyone.ann, true)
  everyone
}

fn question(tab: BrowserTab) -> List<Text> { tab.texts(css("dialog h2")) }
fn quotes(tab: BrowserTab) -> List<Text> { tab.texts(css("dialog blockquote")) }

test "a second press in the same spot doesn't release the next held note" {
  play(() => {
    Cast { ann, bo, cy, fay, scene } = begin()
    _ = (give_note(bo, scene, :pacing, "Slow down."), give_note(cy, scene, :voice, "Speak up."))
    tab = fay.open_tab("/desk")
    tab.click(in_row("Pacing", "Mark as read"))
    expect subjects_offered(ann) == []
    expect question(tab) == ["Release Bo's note to Ann?"] and quotes(tab) == ["Slow down."]

    tab.click(confirm)
    wait(600ms)
    tab.click("Mark as read")
    expect question(tab) == ["Release Cy's note to Ann?"] and quotes(tab) == ["Speak up."]
    tab.click(decline)
    expect question(tab) == [] and subjects_offered(ann) == [:pacing]
    expect tray_of(fay) == ["Voice (held)"]

    set_switch(ann, false)
    wait(3s)
    tab.click("Mark as read")
    expect question(tab) == [] and tray_of(fay) == []
  })
}

test "a held note that's replaced or edited under the question isn't released" {
  play(() => {
    Cast { ann, bo, fay, scene, .. } = begin()
    first = give_note(bo, scene, :pacing, "That pause was the best bit")
    tab = fay.open_tab("/desk")
    tab.click("Mark as read")
    expect subjects_offered(ann) == []
    bo.send(Server.writing.take_back(first, as_written(bo, first)))
    second = give_note(bo, scene, :pacing, "That pause was the worst bit")
    wait(3s)
    expect tab.has_text(css("dialog"), "That note has gone")
    expect tab.texts(css("dialog button")) == ["Close"]
    tab.click("Close")
    expect subjects_offered(ann) == []

    tab.click("Mark as read")
    expect quotes(tab) == ["That pause was the worst bit"]
    reword(bo, second, "Give up.")
    wait(3s)
    for _ in 0..2 {
      tab.click(confirm)
      expect tab.has_text(css("dialog"), "That note has changed") and subjects_offered(ann) == []
      wait(1s)
    }
  })
}

test "only the answers that are held are labeled and quoted, and only for a facilitator" {
  play(() => {
    Cast { ann, bo, fay, scene, .. } = gather()
    id = give_note(bo, scene, :pacing)
    allow(ann, 3)
    open_first(ann)
    for (is_switch_on, words) in [(false, "The start"), (true, "The letter")] {
      set_switch(ann, is_switch_on)
      send_reply(ann, id, "Which part?", asks_for_answer: true)
      send_reply(bo, id, words)
    }

    (anns, bos, fays) = (ann.open_tab("/for-me"), bo.open_tab("/from-me"), fay.open_tab("/desk"))
    expect fays.texts(css(".reply .badge, .reply .words"))
      == ["Which part?", "The start", "Which part?", "Held", "The letter"]
    expect bos.is_visible("The start") and bos.is_visible("The letter")
    expect anns.texts(css(".reply .words, .answering"))
      == ["Which part?", "The start", "Which part?", "Waiting for Bo to answer"]
    expect not bos.is_visible("Held") and not anns.is_visible("Held")

    fays.click("Mark as read")
    expect question(fays) == ["Release Bo's answer to Ann?"] and quotes(fays) == ["The letter"]
    expect not replies_seen_by(ann, id).has("The letter")
    fays.click(confirm)
    expect replies_seen_by(ann, id).has("The letter")
  })
}
