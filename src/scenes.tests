import test_tabs { css }
import server/scenarios { TestClient, anonymous }
import ./account { joined }
import ./main { play }

with scenarios

// Returns the new scene's id.
pub fn share_scene(performer: TestClient, title: Str) -> Text {
  performer.send(Server.scenes.share(SceneDetails { title }))
}

test "a performer shares a scene, which needs a name" with test_tabs {
  play(() => {
    tab = joined("Ann").open_tab("/")
    expect tab.is_visible("The stage is empty")
    tab.click("Share a scene")
    tab.type("Name of your scene", " ")
    tab.click("Share it")
    expect tab.is_visible("Give it a name of up to 80 characters.")
    tab.type("Name of your scene", "The Visit")
    tab.click("Share it")
    expect tab.is_visible("The Visit")
  })
}

test "members see every scene, newest first, and a visitor sees none" with test_tabs {
  play(() => {
    (ann, bo) = (joined("Ann"), joined("Bo"))
    _ = share_scene(ann, "The Visit")
    _ = share_scene(bo, "Night Bus")
    tab = ann.open_tab("/")
    expect tab.texts(css(".scene-card h2")) == ["Night Bus", "The Visit"]
    expect tab.texts(css(".scene-card .byline strong")) == ["Bo", "Ann"]
    expect tab.texts(css(".scene-card.mine h2")) == ["The Visit"]
    expect anonymous().send(Server.scenes.list(none)) fails e and e.kind is :signed_out
  })
}

test "older scenes start where the first page ends" with test_tabs {
  play(() => {
    ann = joined("Ann")
    for number in 1..=26 { _ = share_scene(ann, "Scene {number}") }
    tab = ann.open_tab("/")
    expect tab.count(css(".scene-card")) == 24
    tab.click("Older scenes")
    expect tab.texts(css(".scene-card h2")) == ["Scene 2", "Scene 1"]
  })
}
