// The scenes that performers have shared. Everyone in the workshop can read those that
// aren't down.
import calls { Edit }
import time
import server/backend { Now, Tx, User }
import ./access
import ./account
import ./calendar { Week }
import ./limits
import ./state { Allowance, Scene, State }

pub type SceneDetails = state.SceneDetails

pub data ShownScene {
  key id: Text,
  details: SceneDetails,
  performer: Text,
  allowance: Allowance?,
  shared_at: Moment,
  is_closed: Bool,
  takedown_reason: Text?,
  is_open: Bool,  // to new comments and notes
  is_mine: Bool,
  may_moderate: Bool,
  comment_count: Int,
}

// `next` is what to pass as `before` for the following page, if there is one.
pub data ScenePage { scenes: List<ShownScene>, next: Text? }

const page_size = 24

fn shown(db: State, user: User, week: Week, id: Str, scene: Scene) -> ShownScene {
  ShownScene {
    id,
    details: scene.details,
    performer: account.name_of(db, scene.performer_id),
    allowance: db.allowances.get((scene.performer_id, week)),
    shared_at: scene.shared_at,
    is_closed: scene.is_closed,
    takedown_reason: scene.takedown_reason,
    is_open: not (scene.is_closed or scene.is_down()),
    is_mine: scene.performer_id == user.id,
    may_moderate: access.oversees(user, scene.performer_id),
    comment_count: db.comments.count_under(id),
  }
}

// Gives the newest scenes first.
export query list(user: User, db: State, now: Now, before: Text?) -> ScenePage {
  claim succeeds and every listed in result.scenes {
    access.scene_is_for(db, user, listed.id) and db.scenes.row(listed.id)?.details == listed.details
  }

  week = db.week_at(now)
  newest_first = db.scenes.all().reversed()
  page = newest_first.page(before else "", page_size, (id, scene) => {
    if access.may_see_scene(user, scene) { some((copy id, copy scene)) } else { none }
  })

  scenes = page.items.map(((id, scene)) => shown(db, user, week, id, scene))
  ScenePage { scenes, next: page.next }
}

export query one(user: User, db: State, now: Now, id: Text) -> ShownScene {
  claim succeeds == access.scene_is_for(db, user, id)
  claim if succeeds { db.scenes.row(id)?.details == result.details }

  shown(db, user, db.week_at(now), id, access.scene(db, user, id))
}

// Returns the new scene's id. With no allowance, this week's stays as it is.
export mutation share(
  user: User,
  edit db: State,
  edit tx: Tx,
  allowance: Allowance?,
  details: SceneDetails,
) -> Text {
  shared = db.scenes.count_by(it => it.shared_by, (user.id, time.date(tx.now)))
  if shared >= limits.scenes_a_day { fail limits.reached(limits.scenes_a_day, "scenes in a day") }

  if allowance is some(count) { db.allowances.put((user.id, db.week_at(tx.now)), count) }
  id = tx.new_id()
  db.scenes.insert(id, Scene { performer_id: user.id, details, shared_at: tx.now })
  id
}

export mutation update(
  user: User,
  edit db: State,
  id: Text,
  change: Edit<SceneDetails>,
) -> SceneDetails {
  var scene = access.own_scene(db, user, id)
  scene.details = change.over(scene.details)
  db.scenes.put(id, scene)
  scene.details
}

export mutation set_closed(user: User, edit db: State, id: Text, is_closed: Bool) {
  scene = access.own_scene(db, user, id)
  db.scenes.put(id, Scene { ..scene, is_closed })
}
