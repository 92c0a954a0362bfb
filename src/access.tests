import calls { Edit }
import server/access_test { Customer }
import server/scenarios { anonymous }
import server/two_worlds
import ./account { facilitator, joined }
import ./cast { Cast, allow, give_note, open_first }
import ./comments
import ./main { play }
import ./people { invited }
import ./scenes { SceneDetails, share_scene }
import ./secrets { warm_up }

// This fails if a member can see or change what's another's, or use what's only for facilitators.
// It finds each export by itself. What the whole workshop is meant to share is listed here.
test "each route keeps users apart" with scenarios {
  set_time_limit(5m)
  access_test.run(play, set_up_users, [
    :shared("/_calls/reset/*"),
    :shared("/_calls/scenes/list"),
    :shared("/_calls/scenes/one"),
    :shared("/_calls/comments/list"),
    :shared("/_calls/comments/add"),
    :shared("/_calls/writing/offer"),
    :shared_input("POST /_calls/oversight/is_scene_checked", "id"),
  ])
}

// The test above lets a `:shared` route send anything, so this one and secrets.tests look for
// leaks.
test "only a facilitator can tell what a member's email address is" with scenarios {
  set_time_limit(5m)
  two_worlds.run(play, worlds => {
    Cast { bo, fay, .. } = warm_up()
    _ = worlds.secretly_either(
      owner: fay,
      outsiders: [bo, anonymous()],
      () => fay.post_call(Server.people.invite("Eve", "eve@example.com")),
      () => fay.post_call(Server.people.invite("Eve", "eva@example.com")),
    )
  })
}

// This is called for each of two users, on one server. If the test can't make an export work, it
// prints a line to add here, and a release waits for that.
fn set_up_users(name: Str) -> Customer {
  (user, signed_out, fay) = (joined(name), joined("old-{name}"), facilitator())
  expect signed_out.post("/_calls/sign_out", "").status() == 204

  // The test repeats the set-up's change of role with other roles. This gives it someone to try
  // that on, so that it doesn't demote the leaver before their turn.
  _ = invited("spare-{name}", :facilitator)
  (leaver, leaver_id) = invited("left-{name}", :facilitator)
  _ = give_note(user, share_scene(fay, "Warm-up"), :pacing, "A note from {name}.")
  own_scene = share_scene(user, "The Visit")
  renaming = Edit.of(SceneDetails { title: "The Visit" }, SceneDetails { title: "Night Bus" })
  _ = user.send(Server.scenes.update(own_scene, renaming))
  user.send(Server.comments.add(own_scene, "Thanks for watching."))
  for _ in 0..3 { _ = give_note(fay, own_scene, :voice, "A note for {name}.") }
  allow(user, 2)
  open_first(user)
  Customer {
    people: [user],
    staff: [copy fay],  // They may see every user's data.
    staff_only: [
      "/_calls/moderation/*", "/_calls/desk/list",
      "/_calls/overview/*", "/_calls/people/*", "/_calls/weeks/time_zone",
      "/_calls/weeks/set_time_zone", "/_calls/takedowns/*",
    ],
    refused: [(signed_out, "/_calls/account/me")],
    leavers: [(leaver, fay.new_call(Server.people.set_disabled(leaver_id, true)))],
  }
}
