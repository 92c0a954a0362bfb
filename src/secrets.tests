// Each of these plays a scene twice, changing only a secret, and fails if any route then sends an
// outsider something different. That includes routes that are added later.
import calls { Seen }
import server/scenarios { TestClient, anonymous }
import server/two_worlds
import ./cast { Cast, allow, gather, give_note, open_first }
import ./main { play }
import ./notes { Message }
import ./offers { Offer }
import ./replies
import ./writing

with scenarios

// `two_worlds` can't make up these two calls by itself.
fn try_as_performer(outsider: TestClient, scene_id: Str, id: Str) {
  offer = Offer { id, subject: :pacing, scene_id, scene_title: "The Visit" }
  _ = outsider.post_call(Server.offers.open(Seen.of(offer)))
  _ = outsider.post_call(Server.offers.set_aside(id))
}

test "until an offer is opened, no member can tell what it says, or who wrote it" {
  set_time_limit(5m)
  two_worlds.run(
    play,
    worlds => {
      Cast { ann, bo, cy, fay, scene } = gather()
      allow(ann, 1)
      _ = worlds.secretly_either(
        owner: fay,
        outsiders: [ann, cy, anonymous()],
        () => bo.post_call(Server.writing.offer(scene, Message {
          subject: :pacing,
          words: "Slow down.",
        })),
        () => fay.post_call(Server.writing.offer(scene, Message {
          subject: :pacing,
          words: "Faster!",
        })),
      )
    },
    except: ["POST /_calls/offers/open"],
  )
}

test "the group can't tell that a performer has replied to a note" {
  set_time_limit(5m)
  two_worlds.run(play, worlds => {
    Cast { ann, bo, cy, scene, .. } = gather()
    id = give_note(bo, scene, :pacing)
    allow(ann, 1)
    open_first(ann)
    replying = Server.replies.send(id, "Which part?", true)
    _ = worlds.secretly(owner: ann, outsiders: [cy], () => ann.post_call(replying))
    try_as_performer(cy, scene, id)
  })
}

test "a writer can't tell that their note has been set aside" {
  set_time_limit(5m)
  two_worlds.run(play, worlds => {
    Cast { ann, bo, scene, .. } = gather()
    id = give_note(bo, scene, :pacing)
    allow(ann, 1)
    _ = worlds.secretly(
      owner: ann,
      outsiders: [bo],
      () => ann.post_call(Server.offers.set_aside(id)),
    )
    try_as_performer(bo, scene, id)
  })
}

// Raising the allowance is how a performer asks to be told.
const ways_to_ask: [Str] = ["POST /_calls/weeks/set_allowance", "POST /_calls/scenes/share"]

test "a performer with no allowance left can't tell that a note is waiting" {
  set_time_limit(5m)
  two_worlds.run(play, worlds => {
    Cast { ann, bo, scene, .. } = gather()
    allow(ann, 0)
    offering = Server.writing.offer(scene, Message { subject: :pacing, words: "Slow down." })
    reply = worlds.secretly(owner: bo, outsiders: [ann], () => bo.post_call(offering))
    try_as_performer(ann, scene, reply.body.replace(`"`, ""))
  }, except: ways_to_ask)
}
