import test_tabs { css }
import server/scenarios { TestClient, anonymous, wait }
import ./account { facilitator, joined }
import ./main { play }

with scenarios

// Returns the new scene's id.
pub fn share_scene(performer: TestClient, title: Str) -> Text {
  performer.send(Server.scenes.share(none, SceneDetails { title }))
}

test "a performer shares a scene, which needs a name" with test_tabs {
  play(() => {
    tab = joined("Ann").open_tab("/")
    expect tab.is_visible("The stage is empty")
    tab.click("Share a scene")
    tab.type("Name of your scene", " ")
    tab.click("Share it")
    expect tab.is_visible("Give it a name of up to 80 characters.")
    tab.type("Name of your scene", "The Visit")
    tab.click("Share it")
    expect tab.is_visible("The Visit")
  })
}

test "members see every scene, newest first, and a visitor sees none" with test_tabs {
  play(() => {
    (ann, bo) = (joined("Ann"), joined("Bo"))
    _ = share_scene(ann, "The Visit")
    _ = share_scene(bo, "Night Bus")
    tab = ann.open_tab("/")
    expect tab.texts(css(".scene-card h2")) == ["Night Bus", "The Visit"]
    expect tab.texts(css(".scene-card .byline strong")) == ["Bo", "Ann"]
    expect tab.texts(css(".scene-card.mine h2")) == ["The Visit"]
      and tab.is_visible("Pick a number")
    expect anonymous().send(Server.scenes.list(none)) fails e and e.kind is :signed_out
  })
}

test "older scenes start where the first page ends" with test_tabs {
  play(() => {
    ann = joined("Ann")
    for number in 1..=26 {
      _ = share_scene(ann, "Scene {number}")
      wait(1h)  // That many can't be shared in one day.
    }

    tab = ann.open_tab("/")
    expect tab.count(css(".scene-card")) == 24
    tab.click("Older scenes")
    expect tab.texts(css(".scene-card h2")) == ["Scene 2", "Scene 1"]
  })
}

test "a performer edits a scene, closes its thread and reopens it" with test_tabs {
  play(() => {
    ann = joined("Ann")
    tab = ann.open_tab("/scenes/{share_scene(ann, "The Visit")}")
    tab.click("Change")
    tab.click("Edit the scene")
    tab.type("Anything you'd like to ask? (optional)", "Could you hear me?")
    tab.click("Save")
    expect tab.texts(css(".question p")) == ["Could you hear me?"]
    tab.click("Change")
    tab.click("Close the thread")
    expect tab.is_visible("Closed")
    tab.click("Change")
    tab.click("Reopen the thread")
    expect not tab.is_visible("Closed")
  })
}

test "nobody else can change a scene, by the page or without it" with test_tabs {
  play(() => {
    id = share_scene(joined("Ann"), "The Visit")
    change = Edit.of(SceneDetails { title: "The Visit" }, SceneDetails { title: "Mine" })
    for other in [joined("Bo"), facilitator()] {
      expect not other.open_tab("/scenes/{id}").is_visible("Change")
      expect other.send(Server.scenes.update(id, change)) fails e and e.kind is :forbidden
      expect other.send(Server.scenes.set_closed(id, true)) fails e and e.kind is :forbidden
    }
  })
}

test "a newcomer can find out how it works" with test_tabs {
  play(() => {
    tab = joined("Ann").open_tab("/")
    tab.click("How does this work?")
    expect tab.is_visible("Opinions come sealed")
  })
}

test "a link just under a scene's heading goes past the thread, to the sealed notes"
    with test_tabs {
  play(() => {
    (ann, bo) = (joined("Ann"), joined("Bo"))
    scene = share_scene(ann, "The Visit")
    for viewer in [ann, bo] {
      tab = viewer.open_tab("/scenes/{scene}")
      tab.click(css(".playbill > :first-child + a", text: "Go to the sealed notes"))
      expect tab.address() == "/scenes/{scene}#sealed-notes"
      expect tab.texts(css("#sealed-notes h2")) == ["Sealed notes"]
    }
  })
}
