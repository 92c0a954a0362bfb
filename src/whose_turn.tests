// Whose turn it is to reply. These read the pages as they change, with no reload unless they say
// so.
import test_tabs { BrowserTab, css }
import server/scenarios { TestClient, kill, start, wait }
import ./account { joined }
import ./cast {
  Cast, gather, give_note, mark, open_first, put_back_note, remove_note, replies_seen_by,
  send_reply, set_switch, subjects_at, subjects_on, take_down_scene,
}
import ./main { play }
import ./notes { Subject }

with scenarios, test_tabs

// Each of these steps is followed by a minute's wait.
fn offer(writer: TestClient, scene: Str, subject: Subject) -> Text {
  id = give_note(writer, scene, subject)
  wait(1m)
  id
}

fn open_next(performer: TestClient) {
  open_first(performer)
  wait(1m)
}

fn ask(performer: TestClient, id: Str) {
  send_reply(performer, id, "Which part?", asks_for_answer: true)
  wait(1m)
}

fn say(sender: TestClient, id: Str, words: Str) {
  send_reply(sender, id, words)
  wait(1m)
}

fn count_beside_from_me(tab: BrowserTab) -> List<Text> {
  tab.texts(css(`nav [href="/from-me"] .count`))
}

fn lines(tab: BrowserTab) -> List<Text> { tab.texts(css(".answering")) }

const waiting = "Waiting for Bo to answer"
const answered = "Bo has answered"

// Opens each place where a performer sees a note that they've opened.
fn performers_tabs(performer: TestClient, scene: Str, id: Str) -> List<BrowserTab> {
  ["/notes/{id}", "/for-me", "/scenes/{scene}"].map(address => performer.open_tab(address))
}

test "a question gives the writer a count and the performer a line, which nobody else gets" {
  play(() => {
    Cast { ann, bo, fay, scene, .. } = gather(allowance: 3)
    id = offer(bo, scene, :pacing)
    open_next(ann)
    anns = performers_tabs(ann, scene, id)
    (bos, fays) = (bo.open_tab("/from-me"), fay.open_tab("/desk"))
    expect anns.all(tab => lines(tab) == []) and count_beside_from_me(bos) == []

    ask(ann, id)
    expect anns.all(tab => lines(tab) == [waiting]) and count_beside_from_me(bos) == ["1"]
    expect count_beside_from_me(anns[0]) == [] and count_beside_from_me(fays) == []
    expect [bos, fays].all(tab => subjects_on(tab) == ["Pacing"] and lines(tab) == [])

    say(bo, id, "The letter.")
    expect anns.all(tab => lines(tab) == [answered]) and count_beside_from_me(bos) == []
    expect anns[0].texts(css(".reply .words, .answering"))
      == ["Which part?", "The letter.", answered]
    expect [bos, fays].all(tab => subjects_on(tab) == ["Pacing"] and lines(tab) == [])

    say(ann, id, "Thanks")
    expect anns.all(tab => lines(tab) == []) and count_beside_from_me(bos) == []
  })
}

test "only the performer's latest reply says whether an answer is wanted" {
  play(() => {
    Cast { ann, bo, scene, .. } = gather(allowance: 3)
    id = offer(bo, scene, :pacing)
    open_next(ann)
    (anns, bos) = (ann.open_tab("/for-me"), bo.open_tab("/"))
    for _ in 0..2 { ask(ann, id) }
    expect lines(anns) == [waiting] and count_beside_from_me(bos) == ["1"]

    say(ann, id, "Never mind")
    expect lines(anns) == [] and count_beside_from_me(bos) == []
    expect say(bo, id, "The letter.") fails e and e.kind is :forbidden

    ask(ann, id)
    say(bo, id, "The letter.")
    ask(ann, id)
    expect lines(anns) == [waiting] and count_beside_from_me(bos) == ["1"]
  })
}

type Later = restart | next_monday | takedown

test "a question lapses while its note is removed, and outlasts a restart, the week and its scene" {
  play(() => {
    Cast { ann, bo, fay, scene, .. } = gather(allowance: 3)
    id = offer(bo, scene, :pacing)
    open_next(ann)
    ask(ann, id)
    (anns, bos) = (ann.open_tab("/for-me"), bo.open_tab("/"))
    remove_note(fay, id)
    wait(1m)
    expect lines(anns) == [] and count_beside_from_me(bos) == []

    put_back_note(fay, id)
    wait(1m)
    expect lines(anns) == [waiting] and count_beside_from_me(bos) == ["1"]
    for tab in [anns, bos] { tab.close() }

    for later in Later.all {
      match later {
        :restart => {
          kill()
          start([])
        }
        :next_monday => wait(168h)
        :takedown => take_down_scene(fay, scene)
      }

      (anns_new, bos_new) = (ann.open_tab("/scenes/{scene}"), bo.open_tab("/"))
      expect lines(anns_new) == [waiting] and count_beside_from_me(bos_new) == ["1"]
      for tab in [anns_new, bos_new] { tab.close() }
    }

    say(bo, id, "The letter.")
  })
}

test "nobody waits for an answer to a note that has 50 replies" {
  play(() => {
    Cast { ann, bo, scene, .. } = gather(allowance: 3)
    id = offer(bo, scene, :pacing)
    open_next(ann)
    for _ in 0..49 { ask(ann, id) }
    (anns, bos) = (ann.open_tab("/for-me"), bo.open_tab("/"))
    expect lines(anns) == [waiting] and count_beside_from_me(bos) == ["1"]

    ask(ann, id)
    expect lines(anns) == [] and count_beside_from_me(bos) == []
  })
}

test "an answer that's the 50th reply ends the wait, but isn't announced while it's held" {
  is_switch_on = each(false, true)
  play(() => {
    Cast { ann, bo, fay, scene, .. } = gather(allowance: 3)
    id = offer(bo, scene, :pacing)
    open_next(ann)
    set_switch(ann, is_switch_on)
    for _ in 0..49 { ask(ann, id) }
    say(bo, id, "The letter.")
    anns = ann.open_tab("/for-me")
    expect if is_switch_on { lines(anns) == [] } else { lines(anns) == [answered] }

    mark(fay, id)
    wait(1m)
    expect lines(anns) == [answered]
  })
}

const at_limit = "This conversation has reached its limit."
const asked = "Ann would like an answer."

type Fiftieth = question | answer | held_answer

test "at 50 replies, both people are told of the limit in place of Reply" {
  set_time_limit(2m)
  last = Fiftieth.all[each(0..3)]
  play(() => {
    Cast { ann, bo, fay, scene, .. } = gather(allowance: 3)
    id = offer(bo, scene, :pacing)
    open_next(ann)
    set_switch(ann, last is :held_answer)
    for _ in 0..49 { ask(ann, id) }
    (anns, bos, fays) = (ann.open_tab("/for-me"), bo.open_tab("/from-me"), fay.open_tab("/desk"))
    expect [anns, bos].all(tab => tab.is_visible("Reply") and not tab.is_visible(at_limit))
    expect bos.is_visible(asked)

    if last is :question { ask(ann, id) } else { say(bo, id, "The letter.") }
    expect [anns, bos].all(tab => not tab.is_visible("Reply") and tab.is_visible(at_limit))
    expect not bos.is_visible(asked) and not fays.is_visible(at_limit)
    expect if last is :answer { lines(anns) == [answered] } else { lines(anns) == [] }

    // A removed note's replies are hidden from its writer, and so is their number.
    remove_note(fay, id)
    wait(1m)
    expect not bos.is_visible(at_limit)
  })
}

test "a reply that's being written at the limit can't be sent, but its words aren't lost" {
  set_time_limit(2m)
  play(() => {
    Cast { ann, bo, scene, .. } = gather(allowance: 3)
    id = offer(bo, scene, :pacing)
    open_next(ann)
    for _ in 0..49 { ask(ann, id) }
    (anns, bos) = (ann.open_tab("/for-me"), bo.open_tab("/from-me"))
    for tab in [anns, bos] { tab.click("Reply") }
    bos.type("Your reply to Ann", "The letter.")
    anns.type("Your reply to Bo", "Hello?")
    anns.click("Send")
    wait(5s)
    expect [anns, bos].all(tab => not tab.is_visible("Send") and tab.is_visible(at_limit))
    expect bos.screen().contains("The letter.") and not anns.is_visible("Dismiss")
  })
}

test "a performer goes on waiting until a held answer is released" {
  is_released_by_marking = each(true, false)
  play(() => {
    Cast { ann, bo, fay, scene, .. } = gather(allowance: 3)
    id = offer(bo, scene, :pacing)
    open_next(ann)
    set_switch(ann, true)
    (anns, bos) = (ann.open_tab("/for-me"), bo.open_tab("/"))
    for _ in 0..2 {
      ask(ann, id)
      expect lines(anns) == [waiting] and count_beside_from_me(bos) == ["1"]
      say(bo, id, "The letter.")
      expect lines(anns) == [waiting] and count_beside_from_me(bos) == []
    }

    if is_released_by_marking { mark(fay, id) } else { set_switch(ann, false) }
    wait(1m)
    expect lines(anns) == [answered]
  })
}

test "an answer that's released after the performer has replied is announced until they next do" {
  is_released_by_marking = each(true, false)
  play(() => {
    Cast { ann, bo, fay, scene, .. } = gather(allowance: 3)
    id = offer(bo, scene, :pacing)
    open_next(ann)
    set_switch(ann, true)
    anns = ann.open_tab("/for-me")
    ask(ann, id)
    say(bo, id, "The letter.")
    say(ann, id, "Hello?")
    expect lines(anns) == []

    if is_released_by_marking { mark(fay, id) } else { set_switch(ann, false) }
    wait(1m)
    expect anns.texts(css(".reply .words, .answering"))
      == ["Which part?", "The letter.", "Hello?", answered]
    kill()
    start([])
    anns.reload()
    mark(fay, id)
    wait(1m)
    expect lines(anns) == [answered]

    say(ann, id, "Thanks")
    expect lines(anns) == []
    mark(fay, id)
    wait(1m)
    expect lines(anns) == []
  })
}

test "a performer who has asked again sees only that they're waiting" {
  play(() => {
    Cast { ann, bo, fay, scene, .. } = gather(allowance: 3)
    id = offer(bo, scene, :pacing)
    open_next(ann)
    set_switch(ann, true)
    (anns, bos) = (ann.open_tab("/for-me"), bo.open_tab("/"))
    ask(ann, id)
    say(bo, id, "The letter.")
    ask(ann, id)
    mark(fay, id)
    wait(1m)
    expect anns.is_visible("The letter.") and lines(anns) == [waiting]
    expect count_beside_from_me(bos) == ["1"]

    say(bo, id, "The door.")
    expect lines(anns) == [waiting]
    mark(fay, id)
    wait(1m)
    expect lines(anns) == [answered]
  })
}

test "a facilitator who is asked has a count beside From me, and none beside Desk" {
  play(() => {
    Cast { ann, fay, scene, .. } = gather(allowance: 3)
    id = offer(fay, scene, :ending)
    open_next(ann)
    fays = fay.open_tab("/")
    ask(ann, id)
    expect count_beside_from_me(fays) == ["1"] and fays.count(css("nav .count")) == 1

    say(fay, id, "The letter.")
    expect fays.count(css("nav .count")) == 0
  })
}

// ## The orders

test "From me begins with the notes that can be answered" {
  play(() => {
    Cast { ann, bo, fay, scene, .. } = gather(allowance: 3)
    (pacing, voice) = (offer(bo, scene, :pacing), offer(bo, scene, :voice))
    for _ in 0..2 { open_next(ann) }
    bos = bo.open_tab("/from-me")
    ask(ann, pacing)
    say(ann, voice, "Thanks")
    _ = offer(bo, scene, :staging)
    expect count_beside_from_me(bos) == ["1"] and subjects_on(bos) == ["Pacing", "Staging", "Voice"]

    ask(ann, voice)
    expect count_beside_from_me(bos) == ["2"] and subjects_on(bos) == ["Voice", "Pacing", "Staging"]

    remove_note(fay, voice)
    wait(1m)
    expect count_beside_from_me(bos) == ["1"] and subjects_on(bos) == ["Pacing", "Staging", "Voice"]
  })
}

test "a note that has 50 replies doesn't come first in From me" {
  play(() => {
    Cast { ann, bo, scene, .. } = gather(allowance: 3)
    id = offer(bo, scene, :pacing)
    open_next(ann)
    for _ in 0..50 { ask(ann, id) }
    _ = offer(bo, scene, :voice)
    expect subjects_at(bo, "/from-me") == ["Voice", "Pacing"]
  })
}

test "For me has the latest opening or reply at the top" {
  play(() => {
    Cast { ann, bo, cy, scene, .. } = gather(allowance: 3)
    (pacing, voice) = (offer(bo, scene, :pacing), offer(cy, scene, :voice))
    _ = offer(joined("Di"), scene, :staging)
    anns = ann.open_tab("/for-me")
    open_next(ann)
    ask(ann, pacing)
    open_next(ann)
    expect subjects_on(anns) == ["Voice", "Pacing"]
    say(bo, pacing, "The letter.")
    expect subjects_on(anns) == ["Pacing", "Voice"]
    open_next(ann)
    expect subjects_on(anns) == ["Staging", "Pacing", "Voice"]
    say(ann, voice, "Thanks")
    expect subjects_on(anns) == ["Voice", "Staging", "Pacing"]
    anns.close()

    wait(168h)
    expect subjects_at(ann, "/for-me") == ["Voice", "Staging", "Pacing"]
  })
}

test "a held answer moves its note only once it's released, and by when it was sent" {
  play(() => {
    Cast { ann, bo, cy, fay, scene } = gather(allowance: 3)
    (pacing, _, _) =
      (offer(bo, scene, :pacing), offer(cy, scene, :voice), offer(fay, scene, :ending))
    open_next(ann)
    ask(ann, pacing)
    open_next(ann)
    set_switch(ann, true)
    anns = ann.open_tab("/for-me")
    say(bo, pacing, "The letter.")
    open_next(ann)
    expect subjects_on(anns) == ["The ending", "Voice", "Pacing"]

    mark(fay, pacing)
    wait(1m)
    expect subjects_on(anns) == ["The ending", "Pacing", "Voice"]
  })
}

test "a reply that's being typed stays with its note when the order changes" {
  play(() => {
    Cast { ann, bo, cy, scene, .. } = gather(allowance: 3)
    (pacing, voice) = (offer(bo, scene, :pacing), offer(cy, scene, :voice))
    open_next(ann)
    ask(ann, pacing)
    open_next(ann)
    anns = ann.open_tab("/for-me")
    anns.click(css(".note:first-child button"))
    anns.type("Your reply to Cy", "Thanks")
    say(bo, pacing, "The letter.")
    expect subjects_on(anns) == ["Pacing", "Voice"] and anns.is_focused("Your reply to Cy")

    anns.click("Send")
    expect replies_seen_by(cy, voice) == ["Thanks"] and subjects_on(anns) == ["Voice", "Pacing"]
  })
}
