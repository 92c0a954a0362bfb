import test_tabs { css }
import server/scenarios { becomes_true }
import ./account { facilitator, joined }
import ./main { play }
import ./scenes { share_scene }

with scenarios

test "what stayed with someone appears at once, and the performer can answer" with test_tabs {
  play(() => {
    ann = joined("Ann")
    (id, _) = (share_scene(ann, "The Visit"), share_scene(ann, "Night Bus"))
    (anns, bos) = (ann.open_tab("/scenes/{id}"), joined("Bo").open_tab("/scenes/{id}"))
    bos.type("What stayed with you?", "The empty chair.")
    bos.click("Post to everyone")
    expect becomes_true(1s, () => anns.is_visible("The empty chair."))

    anns.type("Say something back", "Thank you.")
    anns.click("Post to everyone")
    expect anns.texts(css(".comment .words")) == ["The empty chair.", "Thank you."]
    expect anns.texts(css(".comment strong")) == ["Bo", "Ann"]
    expect anns.texts(css(".by-performer strong")) == ["Ann"]
    anns.click("Scenes")
    expect anns.texts(css(".comment-count")) == ["0 comments", "2 comments"]
  })
}

test "only its writer or a facilitator can delete a comment" with test_tabs {
  play(() => {
    (ann, bo) = (joined("Ann"), joined("Bo"))
    id = share_scene(ann, "The Visit")
    for deleter in [copy bo, facilitator()] {
      bo.send(Server.comments.add(id, "The empty chair."))
      deleting = Server.comments.delete(id, bo.send(Server.comments.list(id))[0].id)
      expect not ann.open_tab("/scenes/{id}").is_visible("Delete Bo's comment")
      expect ann.send(deleting) fails e and e.kind is :forbidden

      tab = deleter.open_tab("/scenes/{id}")
      tab.click("Delete Bo's comment")
      tab.click("Delete it")
      expect tab.is_visible("Nothing yet")
    }
  })
}

test "a closed thread takes no comments" with test_tabs {
  play(() => {
    (ann, bo) = (joined("Ann"), joined("Bo"))
    id = share_scene(ann, "The Visit")
    ann.send(Server.scenes.set_closed(id, true))
    expect not bo.open_tab("/scenes/{id}").is_visible("Post to everyone")
    expect bo.send(Server.comments.add(id, "Late.")) fails e and e.message.contains("has closed")
  })
}
