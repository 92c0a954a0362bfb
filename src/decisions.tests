// A press can reach the server after the note or the scene has changed, and then mustn't count.
import calls { Edit }
import test_tabs
import server/scenarios { stored_rows, wait }
import ./cast {
  Cast, allow, gather, give_note, open_first, put_back_note, put_back_scene, remove_note,
  subjects_offered, take_down_scene, words_seen_by,
}
import ./main { play }
import ./notes { Message }
import ./people { invited }
import ./scenes { SceneDetails }
import ./writing

with scenarios

const first_message = Message { subject: :pacing, words: "Slow down." }
const second_message = Message { subject: :voice, words: "Give up." }

test "a late Put it back doesn't undo the removal of crueler words" with test_tabs {
  play(() => {
    Cast { ann, bo, fay, scene, .. } = gather()
    (gus, id) = (invited("Gus", :facilitator).0, give_note(bo, scene, :pacing))
    allow(ann, 1)
    remove_note(gus, id, reason: "Too blunt.")
    tab = fay.open_tab("/scenes/{scene}")
    tab.set_network(:late_request(20s))
    tab.click("Put it back")

    put_back_note(gus, id)
    _ = bo.send(Server.writing.revise(id, Edit.of(first_message, second_message)))
    remove_note(gus, id, reason: "Cruel.")
    wait(1m)
    expect subjects_offered(ann) == []
  })
}

test "a facilitator is told if a note was opened just as they removed it" with test_tabs {
  play(() => {
    Cast { ann, bo, fay, scene, .. } = gather()
    _ = give_note(bo, scene, :pacing)
    allow(ann, 1)
    tab = fay.open_tab("/desk")
    tab.click("Remove")
    tab.type("Tell Bo why", "Too blunt.")
    expect tab.is_visible("Ann won't see the note, or your reason.")
    tab.set_network(:late_request(2s))
    tab.click("Remove it")
    tab.set_network(:ok)
    open_first(ann)
    wait(10s)
    expect tab.is_visible("Ann has already opened this, so you may want to check in with them.")

    tab.click("Remove it")
    expect words_seen_by(ann, scene) == []
  })
}

test "taking a note back doesn't delete what was written since on another device" with test_tabs {
  play(() => {
    Cast { bo, scene, .. } = gather()
    id = give_note(bo, scene, :pacing)
    tab = bo.open_tab("/from-me")
    tab.click("Take back")
    _ = bo.send(Server.writing.revise(id, Edit.of(first_message, second_message)))
    wait(3s)
    tab.click("Delete it")
    expect words_seen_by(bo, scene) == ["Give up."]
  })
}

// Every button that decides something about a note. Add a row for each new one.
table Decision | button: Str {
  open         | "Open the note about pacing"
  set_aside    | "Set aside the note about pacing"
  take_back    | "Take back"
  mark_read    | "Mark as read"
  remove       | "Remove"
  restore      | "Put it back"
}

fn saved_notes() -> List<Text> { stored_rows("notes").map(row => row.value) }

test "a decision is saved only if its note is still as it was shown" with test_tabs {
  set_time_limit(2m)
  decision = Decision.all[each(0..Decision.all.size)]
  is_rewritten = each(false, true)
  play(() => {
    Cast { ann, bo, fay, scene, .. } = gather()
    id = give_note(bo, scene, :pacing)
    allow(ann, 1)
    if decision is :restore { remove_note(fay, id) }

    decider = match decision {
      :open | :set_aside => ann
      :take_back => bo
      :mark_read | :remove | :restore => fay
    }

    tab = decider.open_tab("/scenes/{scene}")
    tab.set_network(:late_request(10s))
    tab.click(decision.button)
    match decision {
      :open => tab.click("Yes, open it")
      :take_back => tab.click("Delete it")
      :remove => {
        tab.type("Tell Bo why", "Unkind.")
        tab.click("Remove it")
      }
      :set_aside | :mark_read | :restore => {}
    }

    if is_rewritten {
      if decision is :restore { put_back_note(fay, id) }
      _ = bo.send(Server.writing.revise(id, Edit.of(first_message, second_message)))
      if decision is :restore { remove_note(fay, id) }
    }

    before_it_arrives = saved_notes()
    wait(1m)
    expect (saved_notes() == before_it_arrives) == is_rewritten
  })
}

test "a scene is only taken down or put back if it's still as it was shown" with test_tabs {
  (was_down, is_rewritten) = (each(false, true), each(false, true))
  play(() => {
    Cast { ann, fay, scene, .. } = gather()
    if was_down { take_down_scene(fay, scene) }
    tab = fay.open_tab("/scenes/{scene}")
    tab.set_network(:late_request(10s))
    if was_down {
      tab.click("Put the scene back")
    } else {
      tab.click("Take it down")
      tab.type("Tell Ann why", "Unkind title")
      tab.click("Yes, take it down")
    }

    if is_rewritten {
      if was_down { put_back_scene(fay, scene) }
      change = Edit.of(SceneDetails { title: "The Visit" }, SceneDetails { title: "Bo can't act" })
      _ = ann.send(Server.scenes.update(scene, change))
      if was_down { take_down_scene(fay, scene) }
    }

    wait(1m)
    is_down = ann.send(Server.scenes.one(scene)).takedown_reason is not none
    expect (is_down == was_down) == is_rewritten
  })
}
