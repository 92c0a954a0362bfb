// Whose turn it is to reply. These read the pages as they change, with no reload unless they say
// so.
import test_tabs { BrowserTab, css }
import server/scenarios { TestClient, kill, start, wait }
import ./account { joined }
import ./cast {
  Cast, gather, mark, put_back_note, remove_note, replies_seen_by, set_switch, subjects_at,
  subjects_on, take_down_scene,
}
import ./conversing { answered, ask, count_beside_from_me, lines, offer, open_next, say, waiting }
import ./main { play }

with scenarios, test_tabs

// Opens each place where a performer sees a note that they've opened.
fn performers_tabs(performer: TestClient, scene: Str, id: Str) -> List<BrowserTab> {
  ["/notes/{id}", "/for-me", "/scenes/{scene}"].map(address => performer.open_tab(address))
}

test "a question gives the writer a count and the performer a line, which nobody else gets" {
  play(() => {
    Cast { ann, bo, fay, scene, .. } = gather(allowance: 3)
    id = offer(bo, scene, :pacing)
    open_next(ann)
    anns = performers_tabs(ann, scene, id)
    (bos, fays) = (bo.open_tab("/from-me"), fay.open_tab("/desk"))
    expect anns.all(tab => lines(tab) == []) and count_beside_from_me(bos) == []

    ask(ann, id)
    expect anns.all(tab => lines(tab) == [waiting]) and count_beside_from_me(bos) == ["1"]
    expect count_beside_from_me(anns[0]) == [] and count_beside_from_me(fays) == []
    expect [bos, fays].all(tab => subjects_on(tab) == ["Pacing"] and lines(tab) == [])

    say(bo, id, "The letter.")
    expect anns.all(tab => lines(tab) == [answered]) and count_beside_from_me(bos) == []
    expect anns[0].texts(css(".reply .words, .answering"))
      == ["Which part?", "The letter.", answered]
    expect [bos, fays].all(tab => subjects_on(tab) == ["Pacing"] and lines(tab) == [])

    say(ann, id, "Thanks")
    expect anns.all(tab => lines(tab) == []) and count_beside_from_me(bos) == []
  })
}

test "only the performer's latest reply says whether an answer is wanted" {
  play(() => {
    Cast { ann, bo, scene, .. } = gather(allowance: 3)
    id = offer(bo, scene, :pacing)
    open_next(ann)
    (anns, bos) = (ann.open_tab("/for-me"), bo.open_tab("/"))
    for _ in 0..2 { ask(ann, id) }
    expect lines(anns) == [waiting] and count_beside_from_me(bos) == ["1"]

    say(ann, id, "Never mind")
    expect lines(anns) == [] and count_beside_from_me(bos) == []
    expect say(bo, id, "The letter.") fails e and e.kind is :forbidden

    ask(ann, id)
    say(bo, id, "The letter.")
    ask(ann, id)
    expect lines(anns) == [waiting] and count_beside_from_me(bos) == ["1"]
  })
}

type Later = restart | next_monday | takedown

test "a question lapses while its note is removed, and outlasts a restart, the week and its scene" {
  play(() => {
    Cast { ann, bo, fay, scene, .. } = gather(allowance: 3)
    id = offer(bo, scene, :pacing)
    open_next(ann)
    ask(ann, id)
    (anns, bos) = (ann.open_tab("/for-me"), bo.open_tab("/"))
    remove_note(fay, id)
    wait(1m)
    expect lines(anns) == [] and count_beside_from_me(bos) == []

    put_back_note(fay, id)
    wait(1m)
    expect lines(anns) == [waiting] and count_beside_from_me(bos) == ["1"]
    for tab in [anns, bos] { tab.close() }

    for later in Later.all {
      match later {
        :restart => {
          kill()
          start([])
        }
        :next_monday => wait(168h)
        :takedown => take_down_scene(fay, scene)
      }

      (anns_new, bos_new) = (ann.open_tab("/scenes/{scene}"), bo.open_tab("/"))
      expect lines(anns_new) == [waiting] and count_beside_from_me(bos_new) == ["1"]
      for tab in [anns_new, bos_new] { tab.close() }
    }

    say(bo, id, "The letter.")
  })
}

test "a performer goes on waiting until a held answer is released" {
  is_released_by_marking = each(true, false)
  play(() => {
    Cast { ann, bo, fay, scene, .. } = gather(allowance: 3)
    id = offer(bo, scene, :pacing)
    open_next(ann)
    set_switch(ann, true)
    (anns, bos) = (ann.open_tab("/for-me"), bo.open_tab("/"))
    for _ in 0..2 {
      ask(ann, id)
      expect lines(anns) == [waiting] and count_beside_from_me(bos) == ["1"]
      say(bo, id, "The letter.")
      expect lines(anns) == [waiting] and count_beside_from_me(bos) == []
    }

    if is_released_by_marking { mark(fay, id) } else { set_switch(ann, false) }
    wait(1m)
    expect lines(anns) == [answered]
  })
}

test "an answer that's released after the performer has replied is announced until they next do" {
  is_released_by_marking = each(true, false)
  play(() => {
    Cast { ann, bo, fay, scene, .. } = gather(allowance: 3)
    id = offer(bo, scene, :pacing)
    open_next(ann)
    set_switch(ann, true)
    anns = ann.open_tab("/for-me")
    ask(ann, id)
    say(bo, id, "The letter.")
    say(ann, id, "Hello?")
    expect lines(anns) == []

    if is_released_by_marking { mark(fay, id) } else { set_switch(ann, false) }
    wait(1m)
    expect anns.texts(css(".reply .words, .answering"))
      == ["Which part?", "The letter.", "Hello?", answered]
    kill()
    start([])
    anns.reload()
    mark(fay, id)
    wait(1m)
    expect lines(anns) == [answered]

    say(ann, id, "Thanks")
    expect lines(anns) == []
    mark(fay, id)
    wait(1m)
    expect lines(anns) == []
  })
}

test "a performer who has asked again sees only that they're waiting" {
  play(() => {
    Cast { ann, bo, fay, scene, .. } = gather(allowance: 3)
    id = offer(bo, scene, :pacing)
    open_next(ann)
    set_switch(ann, true)
    (anns, bos) = (ann.open_tab("/for-me"), bo.open_tab("/"))
    ask(ann, id)
    say(bo, id, "The letter.")
    ask(ann, id)
    mark(fay, id)
    wait(1m)
    expect anns.is_visible("The letter.") and lines(anns) == [waiting]
    expect count_beside_from_me(bos) == ["1"]

    say(bo, id, "The door.")
    expect lines(anns) == [waiting]
    mark(fay, id)
    wait(1m)
    expect lines(anns) == [answered]
  })
}

test "a facilitator who is asked has a count beside From me, and none beside Desk" {
  play(() => {
    Cast { ann, fay, scene, .. } = gather(allowance: 3)
    id = offer(fay, scene, :ending)
    open_next(ann)
    fays = fay.open_tab("/")
    ask(ann, id)
    expect count_beside_from_me(fays) == ["1"] and fays.count(css("nav .count")) == 1

    say(fay, id, "The letter.")
    expect fays.count(css("nav .count")) == 0
  })
}

// ## The orders

test "From me begins with the notes that can be answered" {
  play(() => {
    Cast { ann, bo, fay, scene, .. } = gather(allowance: 3)
    (pacing, voice) = (offer(bo, scene, :pacing), offer(bo, scene, :voice))
    for _ in 0..2 { open_next(ann) }
    bos = bo.open_tab("/from-me")
    ask(ann, pacing)
    say(ann, voice, "Thanks")
    _ = offer(bo, scene, :staging)
    expect count_beside_from_me(bos) == ["1"] and subjects_on(bos) == ["Pacing", "Staging", "Voice"]

    ask(ann, voice)
    expect count_beside_from_me(bos) == ["2"] and subjects_on(bos) == ["Voice", "Pacing", "Staging"]

    remove_note(fay, voice)
    wait(1m)
    expect count_beside_from_me(bos) == ["1"] and subjects_on(bos) == ["Pacing", "Staging", "Voice"]
  })
}

test "For me has the latest opening or reply at the top" {
  play(() => {
    Cast { ann, bo, cy, scene, .. } = gather(allowance: 3)
    (pacing, voice) = (offer(bo, scene, :pacing), offer(cy, scene, :voice))
    _ = offer(joined("Di"), scene, :staging)
    anns = ann.open_tab("/for-me")
    open_next(ann)
    ask(ann, pacing)
    open_next(ann)
    expect subjects_on(anns) == ["Voice", "Pacing"]
    say(bo, pacing, "The letter.")
    expect subjects_on(anns) == ["Pacing", "Voice"]
    open_next(ann)
    expect subjects_on(anns) == ["Staging", "Pacing", "Voice"]
    say(ann, voice, "Thanks")
    expect subjects_on(anns) == ["Voice", "Staging", "Pacing"]
    anns.close()

    wait(168h)
    expect subjects_at(ann, "/for-me") == ["Voice", "Staging", "Pacing"]
  })
}

test "a held answer moves its note only once it's released, and by when it was sent" {
  play(() => {
    Cast { ann, bo, cy, fay, scene } = gather(allowance: 3)
    (pacing, _, _) =
      (offer(bo, scene, :pacing), offer(cy, scene, :voice), offer(fay, scene, :ending))
    open_next(ann)
    ask(ann, pacing)
    open_next(ann)
    set_switch(ann, true)
    anns = ann.open_tab("/for-me")
    say(bo, pacing, "The letter.")
    open_next(ann)
    expect subjects_on(anns) == ["The ending", "Voice", "Pacing"]

    mark(fay, pacing)
    wait(1m)
    expect subjects_on(anns) == ["The ending", "Pacing", "Voice"]
  })
}

test "a reply that's being typed stays with its note when the order changes" {
  play(() => {
    Cast { ann, bo, cy, scene, .. } = gather(allowance: 3)
    (pacing, voice) = (offer(bo, scene, :pacing), offer(cy, scene, :voice))
    open_next(ann)
    ask(ann, pacing)
    open_next(ann)
    anns = ann.open_tab("/for-me")
    anns.click(css(".note:first-child button"))
    anns.type("Your reply to Cy", "Thanks")
    say(bo, pacing, "The letter.")
    expect subjects_on(anns) == ["Pacing", "Voice"] and anns.is_focused("Your reply to Cy")

    anns.click("Send")
    expect replies_seen_by(cy, voice) == ["Thanks"] and subjects_on(anns) == ["Voice", "Pacing"]
  })
}
