// What a performer is told of their question, and the count beside its writer's From me. These read
// the pages as they change, with no reload unless they say so.
import test_tabs { BrowserTab, css }
import server/scenarios { TestClient, kill, start, wait }
import ./cast {
  Cast, gather, mark, put_back_note, remove_note, set_switch, subjects_on, take_down_scene,
}
import ./conversing {
  answered, answering_on, ask, count_beside_from_me, offer, open_next, say, waiting,
}
import ./main { play }

with scenarios, test_tabs

// Opens each place where a performer sees a note that they've opened.
fn performers_tabs(performer: TestClient, scene: Str, id: Str) -> List<BrowserTab> {
  ["/notes/{id}", "/for-me", "/scenes/{scene}"].map(address => performer.open_tab(address))
}

test "a question gives the writer a count, and only the performer is told if it's been answered" {
  play(() => {
    Cast { ann, bo, fay, scene, .. } = gather(allowance: 3)
    id = offer(bo, scene, :pacing)
    open_next(ann)
    anns = performers_tabs(ann, scene, id)
    (bos, fays) = (bo.open_tab("/from-me"), fay.open_tab("/desk"))
    expect anns.all(tab => answering_on(tab) == []) and count_beside_from_me(bos) == []

    ask(ann, id)
    expect anns.all(tab => answering_on(tab) == [waiting]) and count_beside_from_me(bos) == ["1"]
    expect count_beside_from_me(anns[0]) == [] and count_beside_from_me(fays) == []
    expect [bos, fays].all(tab => subjects_on(tab) == ["Pacing"] and answering_on(tab) == [])

    say(bo, id, "The letter.")
    expect anns.all(tab => answering_on(tab) == [answered]) and count_beside_from_me(bos) == []
    expect anns[0].texts(css(".reply .words, .answering"))
      == ["Which part?", "The letter.", answered]
    expect [bos, fays].all(tab => subjects_on(tab) == ["Pacing"] and answering_on(tab) == [])

    say(ann, id, "Thanks")
    expect anns.all(tab => answering_on(tab) == []) and count_beside_from_me(bos) == []
  })
}

test "only the performer's latest reply says whether an answer is wanted" {
  play(() => {
    Cast { ann, bo, scene, .. } = gather(allowance: 3)
    id = offer(bo, scene, :pacing)
    open_next(ann)
    (anns, bos) = (ann.open_tab("/for-me"), bo.open_tab("/"))
    for _ in 0..2 { ask(ann, id) }
    expect answering_on(anns) == [waiting] and count_beside_from_me(bos) == ["1"]

    say(ann, id, "Never mind")
    expect answering_on(anns) == [] and count_beside_from_me(bos) == []
    expect say(bo, id, "The letter.") fails e and e.kind is :forbidden

    ask(ann, id)
    say(bo, id, "The letter.")
    ask(ann, id)
    expect answering_on(anns) == [waiting] and count_beside_from_me(bos) == ["1"]
  })
}

type Later = restart | next_monday | takedown

test "a question lapses while its note is removed, and outlasts a restart, the week and its scene" {
  play(() => {
    Cast { ann, bo, fay, scene, .. } = gather(allowance: 3)
    id = offer(bo, scene, :pacing)
    open_next(ann)
    ask(ann, id)
    (anns, bos) = (ann.open_tab("/for-me"), bo.open_tab("/"))
    remove_note(fay, id)
    wait(1m)
    expect answering_on(anns) == [] and count_beside_from_me(bos) == []

    put_back_note(fay, id)
    wait(1m)
    expect answering_on(anns) == [waiting] and count_beside_from_me(bos) == ["1"]
    for tab in [anns, bos] { tab.close() }

    for later in Later.all {
      match later {
        :restart => {
          kill()
          start([])
        }
        :next_monday => wait(168h)
        :takedown => take_down_scene(fay, scene)
      }

      (anns_new, bos_new) = (ann.open_tab("/scenes/{scene}"), bo.open_tab("/"))
      expect answering_on(anns_new) == [waiting] and count_beside_from_me(bos_new) == ["1"]
      for tab in [anns_new, bos_new] { tab.close() }
    }

    say(bo, id, "The letter.")
  })
}

test "a performer goes on waiting until a held answer is released" {
  is_released_by_marking = each(true, false)
  play(() => {
    Cast { ann, bo, fay, scene, .. } = gather(allowance: 3)
    id = offer(bo, scene, :pacing)
    open_next(ann)
    set_switch(ann, true)
    (anns, bos) = (ann.open_tab("/for-me"), bo.open_tab("/"))
    for _ in 0..2 {
      ask(ann, id)
      expect answering_on(anns) == [waiting] and count_beside_from_me(bos) == ["1"]
      say(bo, id, "The letter.")
      expect answering_on(anns) == [waiting] and count_beside_from_me(bos) == []
    }

    if is_released_by_marking { mark(fay, id) } else { set_switch(ann, false) }
    wait(1m)
    expect answering_on(anns) == [answered]
  })
}

test "an answer that's released after the performer has replied is announced until they next do" {
  is_released_by_marking = each(true, false)
  play(() => {
    Cast { ann, bo, fay, scene, .. } = gather(allowance: 3)
    id = offer(bo, scene, :pacing)
    open_next(ann)
    set_switch(ann, true)
    anns = ann.open_tab("/for-me")
    ask(ann, id)
    say(bo, id, "The letter.")
    say(ann, id, "Hello?")
    expect answering_on(anns) == []

    if is_released_by_marking { mark(fay, id) } else { set_switch(ann, false) }
    wait(1m)
    expect anns.texts(css(".reply .words, .answering"))
      == ["Which part?", "The letter.", "Hello?", answered]
    kill()
    start([])
    anns.reload()
    mark(fay, id)
    wait(1m)
    expect answering_on(anns) == [answered]

    say(ann, id, "Thanks")
    expect answering_on(anns) == []
    mark(fay, id)
    wait(1m)
    expect answering_on(anns) == []
  })
}

test "a performer who has asked again sees only that they're waiting" {
  play(() => {
    Cast { ann, bo, fay, scene, .. } = gather(allowance: 3)
    id = offer(bo, scene, :pacing)
    open_next(ann)
    set_switch(ann, true)
    (anns, bos) = (ann.open_tab("/for-me"), bo.open_tab("/"))
    ask(ann, id)
    say(bo, id, "The letter.")
    ask(ann, id)
    mark(fay, id)
    wait(1m)
    expect anns.is_visible("The letter.") and answering_on(anns) == [waiting]
    expect count_beside_from_me(bos) == ["1"]

    say(bo, id, "The door.")
    expect answering_on(anns) == [waiting]
    mark(fay, id)
    wait(1m)
    expect answering_on(anns) == [answered]
  })
}

test "a facilitator who is asked has a count beside From me, and none beside Desk" {
  play(() => {
    Cast { ann, fay, scene, .. } = gather(allowance: 3)
    id = offer(fay, scene, :ending)
    open_next(ann)
    fays = fay.open_tab("/")
    ask(ann, id)
    expect count_beside_from_me(fays) == ["1"] and fays.count(css("nav .count")) == 1

    say(fay, id, "The letter.")
    expect fays.count(css("nav .count")) == 0
  })
}
