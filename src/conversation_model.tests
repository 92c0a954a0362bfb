// Plays generated conversations against the real server, and compares Bo's count, what Ann is told
// of her questions and both of their lists with a plain model after each step. The model shares no
// code with the server.
import server/scenarios { wait }
import ./cast {
  Cast, allow, as_it_stands, gather, give_note, mark, open_first, put_back_note, remove_note,
  set_switch,
}
import ./main { play }
import ./moderation
import ./notes { Answering }
import ./replies

type Pick = Int where 0 <= it <= 2
type Move = open | ask | close | answer | ask_and_answer | remove_or_put_back | mark | switch
data Step { move: Move, pick: Pick }

// Every time here is the number of a step.
type Kind = question | last_word | answer | held_answer
data Sent { kind: Kind, at: Int, reached_ann_at: Int? }

data Talk {
  id: Text,
  offered_at: Int,
  opened_at: Int? = none,
  sent: List<Sent> = [],
  is_removed: Bool = false,
}

fn Talk.is_open_to_ann(self) -> Bool { @opened_at is not none and not @is_removed }
fn Talk.seen_by_ann(self) -> List<Sent> { @sent.filter(it => it.kind is not :held_answer) }

fn Talk.can_be_answered(self) -> Bool {
  @is_open_to_ann() and @sent.size < 50 and @sent.last()?.kind == Kind.question
}

fn Talk.answering(self) -> Answering? {
  if @seen_by_ann().last()?.kind == Kind.question and @sent.size < 50 { return :waiting }

  // Otherwise it's whether the latest thing to appear on her page was an answer.
  latest = try @seen_by_ann().max_by(it => it.reached_ann_at else 0)
  if latest.kind is :answer { :answered } else { none }
}

fn Talk.release(edit self, now: Int) {
  for edit it in @sent {
    if it.kind is :held_answer { it = Sent { ..it, kind: :answer, reached_ann_at: now } }
  }
}

data Model { talks: List<Talk> = [], now: Int = 0, is_switch_on: Bool = false }

fn Model.tick(edit self) {
  wait(1m)
  @now += 1
}

// Tries the reply even if it should be refused.
fn Model.reply(edit self, people: Cast, pick: Int, kind: Kind) {
  @tick()
  edit talk = @talks[pick]
  (sender, is_due) = if kind is :answer {
    (people.bo, talk.can_be_answered())
  } else {
    (people.ann, talk.is_open_to_ann() and talk.sent.size < 50)
  }

  reply = sender.post_call(Server.replies.send(talk.id, "Hm.", kind is :question))
  expect (reply.status() == 200) == is_due
  if is_due {
    is_held = kind is :answer and @is_switch_on
    talk.sent.push(Sent {
      kind: if is_held { :held_answer } else { kind },
      at: @now,
      reached_ann_at: if is_held { none } else { @now },
    })
  }
}

fn Model.act(edit self, people: Cast, step: Step) {
  (ann, fay, pick) = (people.ann, people.fay, step.pick)
  id = copy @talks[pick].id
  @tick()
  match step.move {
    :open => if @talks.find_where(it => it.opened_at is none and not it.is_removed) is some(next) {
      open_first(ann)
      @talks[next].opened_at = @now
    }
    :ask => @reply(people, pick, :question)
    :close => @reply(people, pick, :last_word)
    :answer => @reply(people, pick, :answer)
    :ask_and_answer => for kind in [Kind.question, :answer] { @reply(people, pick, kind) }
    :remove_or_put_back => {
      if @talks[pick].is_removed { put_back_note(fay, id) } else { remove_note(fay, id) }
      @talks[pick].is_removed = not @talks[pick].is_removed
    }
    :mark => {
      fay.send(Server.moderation.release(as_it_stands(fay, id)))
      @talks[pick].release(@now)
    }
    :switch => {
      @is_switch_on = pick > 0
      set_switch(ann, @is_switch_on)
      for edit talk in @talks {
        if not @is_switch_on { talk.release(@now) }
      }
    }
  }
}

fn Model.from_bo(self) -> List<Text> {
  newest_first = @talks.sorted_by(talk => {
    if talk.is_removed { -talk.offered_at } else { -(talk.sent.last()?.at else talk.offered_at) }
  })

  first = newest_first.filter(talk => talk.can_be_answered())
  rest = newest_first.filter(talk => not talk.can_be_answered())
  (first + rest).map(talk => talk.id)
}

fn Model.for_ann(self) -> List<(Text, Answering?)> {
  @talks
    .filter(talk => talk.is_open_to_ann())
    .sorted_by(talk => -(talk.seen_by_ann().last()?.at else talk.opened_at else 0))
    .map(talk => (talk.id, talk.answering()))
}

// Bo has offered three notes, and Ann has opened two. She asks about the first so many times.
fn Model.begin(people: Cast, questions: Int, switch_pick: Pick) -> Model {
  allow(people.ann, 3)
  var model = Model {}
  for _ in 0..3 {
    model.tick()
    id = give_note(people.bo, people.scene, :pacing)
    mark(people.fay, id)
    model.talks.push(Talk { id, offered_at: model.now })
  }

  for _ in 0..2 { model.act(people, Step { move: :open, pick: 0 }) }
  for _ in 0..questions { model.reply(people, 0, :question) }
  model.act(people, Step { move: :switch, pick: switch_pick })
  model
}

fn Model.act_and_compare(edit self, people: Cast, step: Step) {
  Cast { ann, bo, .. } = people
  @act(people, step)
  expect bo.send(Server.notes.to_answer_count()) == @talks.count(it => it.can_be_answered())
  expect ann.send(Server.notes.for_me()).map(it => (it.id, it.answering)) == @for_ann()
  from_bo = bo.send(Server.notes.from_me())
  expect from_bo.map(it => it.id) == @from_bo() and from_bo.all(it => it.answering is none)
}

test "the count, what Ann is told and the orders match a plain model" (steps: [Step; 24])
    with scenarios {
  set_time_limit(5m)

  // The second of these starts the first note near the limit on replies.
  (questions, switch_pick): (Int, Pick) = each((0, 0), (46, 1))
  play(() => {
    people = gather()
    var model = Model.begin(people, questions, switch_pick)
    for step in steps { model.act_and_compare(people, step) }
  })
}

// Drawn steps seldom stay on one note for long enough to reach these.
test "they match it after a held answer, whatever comes before and after its release"
    with scenarios {
  set_time_limit(5m)
  moves = [
    Move.ask_and_answer,
    each(Move.ask, :close, :ask_and_answer, :remove_or_put_back),
    each(Move.mark, :switch),
    each(Move.ask, :close, :answer, :remove_or_put_back),
    Move.mark,
  ]
  questions = each(0, 46, 47)
  play(() => {
    people = gather()
    var model = Model.begin(people, questions, 1)
    for move in moves { model.act_and_compare(people, Step { move, pick: 0 }) }
  })
}
