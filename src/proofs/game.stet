// How a Game's fields agree with its events, which is what its methods claim to each other.
part of game

spec fn Game.player(self, side: Side) -> Player {
  player_after(@design.table_of(side), side, @events)
}

// What's true of the events after each one.
spec fn Game.is_sound(self) -> Bool {
  @tick <= @terms.deadline
    and is_on_time(@terms, @design, @schedule, @events)
    and @delivered == deliveries(@events)
    and @is_sound_for(:sender)
    and @is_sound_for(:receiver)
}

spec fn Game.is_sound_for(self, side: Side) -> Bool {
  follows_table(@design.table_of(side), side, @events)
    and @player(side).notes_sent == @notes_sent[Int(side)]
    and @notes_sent[Int(side)] <= @terms.postage
}

// The side has finished its row, and its messenger is where its events have left it.
spec fn Game.is_waiting(self, side: Side) -> Bool {
  @player(side).to_do.is_empty()
    and @player(side).state == @messengers[Int(side)].state
    and @player(side).alarms == @messengers[Int(side)].alarms(@tick)
}

spec fn Game.is_under_way(self) -> Bool {
  @has_the_post()
    and @is_waiting(:sender)
    and @is_waiting(:receiver)
    and @player(:sender).cued_at is not none
    and @player(:receiver).cued_at is not none
}

spec fn Game.has_no_timer_due(self, side: Side) -> Bool { not @player(side).alarms.has(@tick) }

spec fn Game.letters(self) -> [Letter] {
  @post.map(item => Letter { due: item.arrives, note: item.note })
}

spec fn Game.has_the_post(self) -> Bool {
  @letters() == in_post(@schedule, @events) and every letter in @letters() { letter.due >= @tick }
}

spec fn Game.has_no_note_due(self) -> Bool {
  every letter in @letters() { letter.due != @tick }
}

spec fn Game.is_between_ticks(self) -> Bool {
  @is_under_way()
    and @has_no_note_due()
    and @has_no_timer_due(:sender)
    and @has_no_timer_due(:receiver)
}

// This turn is next, and its note has been taken out of the post.
spec fn Game.is_turn(self, turn: Turn) -> Bool {
  post = in_post(@schedule, @events)
  timetable.is_caught_up(@design, @schedule, @events, @tick)
    and next_turn(@design, @schedule, @events, @tick) == turn
    and @letters()
      == if turn.cue is :get(_) { timetable.without_first_due(post, @tick) } else { post }
}

spec fn Game.is_right_to(self, stop: Stop) -> Bool {
  match stop {
    :breach => breach(@terms.goal, @delivered) is not none
    :empty_handed => @player(:sender).foul(@terms, :sender) == some(:empty_handed)
      or @player(:receiver).foul(@terms, :receiver) == some(:empty_handed)
    :out_of_postage(side) => @player(side).foul(@terms, side) == some(:out_of_postage(side))
  }
}
