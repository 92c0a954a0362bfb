// Every rule about how the saved data may change, in words. rules.stet works each one out, under
// the same headings. If a change breaks one, nothing is saved. Each `proved require` also has
// `stet prove` show that no mutation can break that rule.
part of state

pub State is saved_state.Stored {
  keeps_members = true
  keeps_jobs = true
  staff_role = Role.facilitator.rank()  // The lowest rank for an export that takes `Staff`.

  // This runs after every change, whichever mutation made it.
  fn rules(before: State, after: State, edit tx: saved_state.Tx) {
    // A new table won't compile until it's listed here, as a reminder to give it a rule.
    State {
      names: _,
      scenes: _,
      comments: _,
      allowances: _,
      time_zone: _,
      read_first: _,
      notes: _,
      note_words: _,
      last_openings: _,
      replies: _,
    } = after

    is_facilitator = tx.role >= Role.facilitator.rank()

    // ## People

    kept_names = tx.keeps_rule(
      "only a facilitator changes a name",
      rules.only_facilitator_names(before, after, is_facilitator),
    )
    proved require kept_names

    kept_apart = tx.keeps_rule(
      "nobody is given a name that someone else has",
      rules.new_names_are_free(before, after),
    )
    proved require kept_apart

    // ## Scenes

    kept_scenes = tx.keeps_rule(
      "only its performer shares or changes a scene, and not while it's down",
      rules.only_own_scenes(before, after, tx.user_id),
    )
    proved require kept_scenes

    kept_takedowns = tx.keeps_rule(
      "only a facilitator takes down or puts back a scene, and never their own",
      rules.only_facilitator_takes_down(before, after, tx.user_id, is_facilitator),
    )
    proved require kept_takedowns

    kept_comments = tx.keeps_rule(
      "a comment is its writer's, though a facilitator may delete it",
      rules.only_own_comments(before, after, tx.user_id, is_facilitator),
    )
    proved require kept_comments

    kept_closed = tx.keeps_rule(
      "a scene that's closed or down takes no new comments or notes",
      rules.closed_scenes_take_nothing(before, after),
    )
    proved require kept_closed

    // ## Limits

    kept_sizes = tx.keeps_rule(
      "nobody adds more scenes, comments, notes or replies than the limits allow",
      rules.additions_are_within_limits(before, after),
    )
    proved require kept_sizes

    // ## Weeks

    kept_allowances = tx.keeps_rule(
      "only a performer says how many notes they can take",
      rules.only_own_allowance(before, after, tx.user_id),
    )
    proved require kept_allowances

    kept_time_zone = tx.keeps_rule(
      "only a facilitator sets the time zone",
      rules.only_facilitator_sets_zone(before, after, is_facilitator),
    )
    proved require kept_time_zone

    kept_week = tx.keeps_rule(
      "once anyone has chosen an allowance, only time changes the week",
      rules.week_stays(before, after, tx.now),
    )
    proved require kept_week

    // ## Notes

    kept_addresses = tx.keeps_rule(
      "a note is from its writer, to the performer of someone else's scene",
      rules.notes_are_addressed(before, after, tx.user_id),
    )
    proved require kept_addresses

    kept_words = tx.keeps_rule(
      "a note and its writer's words are saved and deleted together",
      rules.notes_keep_their_words(before, after),
    )
    proved require kept_words

    kept_edits = tx.keeps_rule(
      "only its writer edits a note or takes it back",
      rules.only_writer_edits(before, after, tx.user_id),
    )
    proved require kept_edits

    kept_opened = tx.keeps_rule(
      "an opened note is never edited, deleted or sealed again",
      rules.opened_notes_stay(before, after),
    )
    proved require kept_opened

    // ## Offers

    kept_opener = tx.keeps_rule(
      "only the performer opens a note, and only one that's on offer",
      rules.only_offers_are_opened(before, after, tx.user_id, before.week_at(tx.now)),
    )
    proved require kept_opener

    kept_limit = tx.keeps_rule(
      "nobody opens more notes in a week than they said they could take",
      rules.opened_within_allowance(before, after),
    )
    proved require kept_limit

    kept_aside = tx.keeps_rule(
      "only the performer sets a note aside or brings it back",
      rules.only_performer_sets_aside(before, after, tx.user_id),
    )
    proved require kept_aside

    kept_turns = tx.keeps_rule(
      "a writer's turn only moves when the performer opens one of their notes",
      rules.only_openings_move_turns(before, after, tx.user_id, before.week_at(tx.now)),
    )
    proved require kept_turns

    // These three aren't proved, since a proof doesn't know that `new_id` gives its ids in order.
    tx.guard_rule("a new note goes to the back of the line", rules.new_notes_go_last(before, after))

    tx.guard_rule(
      "an opening sends its writer to the back of the line",
      rules.opened_writers_go_last(before, after),
    )

    tx.guard_rule(
      "opening one offer never makes another disappear",
      rules.openings_keep_other_offers(before, after),
    )

    // ## Replies

    kept_welcomes = tx.keeps_rule(
      "a writer replies only when the performer has asked them to",
      rules.writer_replies_when_asked(before, after, tx.user_id),
    )
    proved require kept_welcomes

    // ## The switch

    kept_switches = tx.keeps_rule(
      "only a performer says whether their notes are read first",
      rules.only_own_switch(before, after, tx.user_id),
    )
    proved require kept_switches

    kept_held = tx.keeps_rule(
      "while the switch is on, a member's note isn't opened or set aside until it's been read",
      rules.held_notes_stay_sealed(before, after),
    )
    proved require kept_held

    kept_roles = tx.keeps_rule(
      "a note is a facilitator's only if its writer was one when they last wrote or edited it",
      rules.notes_go_by_role(before, after, tx.user_id, is_facilitator),
    )
    proved require kept_roles

    kept_answers = tx.keeps_rule(
      "a member's answer is held if it's sent while the switch is on, and no other reply ever is",
      rules.new_answers_are_held(before, after, is_facilitator),
    )
    proved require kept_answers

    kept_releases = tx.keeps_rule(
      "answers are released just when their note is marked as read, or the switch is turned off",
      rules.answers_are_released(before, after),
    )
    proved require kept_releases

    kept_news = tx.keeps_rule(
      "a released answer is announced until its performer next replies",
      rules.releases_are_announced(before, after),
    )
    proved require kept_news

    // ## Facilitators

    kept_removals = tx.keeps_rule(
      "only a facilitator removes a note or puts it back",
      rules.only_facilitator_removes(before, after, tx.user_id, is_facilitator),
    )
    proved require kept_removals

    kept_verdicts = tx.keeps_rule(
      "nobody puts back their own note, or marks it as read",
      rules.nobody_clears_their_own_note(before, after, tx.user_id),
    )
    proved require kept_verdicts

    kept_reading = tx.keeps_rule(
      "only a facilitator marks a note as read, and new words undo that",
      rules.new_words_are_unread(before, after, is_facilitator),
    )
    proved require kept_reading
  }
}
