// Plays generated runs against the real server, and compares what Ann is offered after each step
// with a plain model. The model shares no code with the server.
import calls { Seen }
import server/scenarios { wait }
import ./cast {
  Cast, allow, code_of, gather, give_note, mark, remove_note, reword, set_switch, take_back_note,
}
import ./main { play }
import ./offers
import ./scenes { share_scene }

type Small = Int where 0 <= it <= 5

type Move =
  | give
  | choose
  | open
  | set_aside
  | bring_back
  | take_back
  | remove
  | next_week
  | switch
  | mark
  | reword

data Step { move: Move, pick: Small }

// `turn` is the number of the step that it dates from.
data Waiting { id: Text, writer: Int, turn: Int, is_set_aside: Bool = false, is_read: Bool = false }

data Model {
  line: List<Waiting> = [],
  allowance: Int = 0,
  opened: Int = 0,
  steps: Int = 0,
  is_switch_on: Bool = false,
}

const fay_the_writer = 2

fn Model.offered(self) -> List<Text> {
  var candidates = List<Waiting>()
  for note in @line {
    if not note.is_set_aside and candidates.all(other => other.writer != note.writer) {
      candidates.push(note)
    }
  }

  candidates.retain(note => not @is_switch_on or note.is_read or note.writer == fay_the_writer)
  candidates
    .filter(note => @opened + candidates.count(other => other.turn < note.turn) < @allowance)
    .map(note => note.id)
}

// Takes a step on the server and in the model, unless there's no note for it to act on.
fn Model.act(edit self, people: Cast, scene_ids: [Text], step: Step) {
  (ann, fay, pick) = (people.ann, people.fay, step.pick)
  writers = [people.bo, people.cy, people.fay]
  shown = ann.send(Server.offers.my_week()).offers
  @steps += 1
  match step.move {
    :give => {
      id = give_note(writers[pick % 3], scene_ids[pick % 2], :pacing)
      @line.push(Waiting { id, writer: pick % 3, turn: @steps })
    }
    :choose => {
      allow(ann, pick)
      @allowance = pick
    }
    :open if not shown.is_empty() => {
      offer = shown[pick % shown.size]
      id = ann.send(Server.offers.open(Seen.of(offer)))
      expect id == @offered()[pick % shown.size]
      still_shown = ann.send(Server.offers.my_week()).offers
      expect shown.all(other => other == offer or still_shown.has(other))

      opened = @line.remove(@line.find_where(note => note.id == id) else panic("not in the line"))
      for edit note in @line {
        if note.writer == opened.writer { note.turn = @steps }
      }

      @opened += 1
    }
    :set_aside if not shown.is_empty() => {
      id = @offered()[pick % shown.size]
      ann.send(Server.offers.set_aside(Seen.of(shown[pick % shown.size])))
      for edit note in @line {
        if note.id == id { note.is_set_aside = true }
      }
    }
    :bring_back => {
      ann.send(Server.offers.bring_back())
      for edit note in @line { note.is_set_aside = false }
    }
    :take_back if pick < @line.size => {
      note = @line.remove(pick)
      writer = writers[note.writer]
      take_back_note(writer, note.id)
    }
    :remove if pick < @line.size => remove_note(fay, @line.remove(pick).id)
    :next_week if pick < 2 => {
      wait(168h)
      (@allowance, @opened) = (0, 0)
    }
    :switch => {
      @is_switch_on = pick < 4
      set_switch(ann, @is_switch_on)
    }
    :mark if pick < @line.size and @line[pick].writer != fay_the_writer => {
      mark(fay, @line[pick].id)
      @line[pick].is_read = true
    }
    :reword if pick < @line.size => {
      reword(writers[@line[pick].writer], @line[pick].id, "Try {@steps}.")
      @line[pick].is_read = false
    }
    else => {}
  }
}

test "the offers match a plain model" (
  first_notes: [Small; 6],
  first_marks: [Small; 3],
  steps: [Step; 20],
) with scenarios {
  set_time_limit(5m)
  switch_pick: Small = each(0, 5)
  play(() => {
    var people = gather(), model = Model {}
    scene_ids = [copy people.scene, share_scene(people.ann, "Night Bus")]
    lead_in = first_notes.map(pick => Step { move: :give, pick })
      + first_marks.map(pick => Step { move: :mark, pick })
      + [Step { move: :choose, pick: 3 }, Step { move: :switch, pick: switch_pick }]
    for step in lead_in + steps {
      model.act(people, scene_ids, step)
      if step.move is :next_week { people.sign_in_again() }
      week = people.ann.send(Server.offers.my_week())
      expect week.offers.map(offer => offer.code) == model.offered().map(id => code_of(id))
      expect week.opened == model.opened
    }
  })
}
