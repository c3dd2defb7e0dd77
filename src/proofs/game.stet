// How a Game's fields agree with its events, which is what its methods claim to each other.
part of game

spec fn Game.player(self, side: Side) -> Player {
  player_after(@design.table_of(side), side, @events)
}

// What's true of the events after each one.
spec fn Game.is_sound(self) -> Bool {
  @delivered == deliveries(@events) and @is_sound_for(:sender) and @is_sound_for(:receiver)
}

spec fn Game.is_sound_for(self, side: Side) -> Bool {
  follows_table(@design.table_of(side), side, @events)
    and @player(side).notes_sent == @notes_sent[Int(side)]
    and @notes_sent[Int(side)] <= @terms.postage
}

// The side has finished its row, and its messenger is where its events have left it.
spec fn Game.is_waiting(self, side: Side) -> Bool {
  @player(side).to_do.is_empty()
    and @player(side).state == @messengers[Int(side)].state
    and @player(side).alarms == @messengers[Int(side)].alarms(@tick)
}

spec fn Game.is_under_way(self) -> Bool {
  @is_waiting(:sender)
    and @is_waiting(:receiver)
    and @player(:sender).cued_at is not none
    and @player(:receiver).cued_at is not none
}

spec fn Game.has_nothing_due(self, side: Side) -> Bool { not @player(side).alarms.has(@tick) }

spec fn Game.is_right_to(self, stop: Stop) -> Bool {
  match stop {
    :breach => breach(@terms.goal, @delivered) is not none
    :empty_handed => @player(:sender).foul(@terms, :sender) == some(:empty_handed)
      or @player(:receiver).foul(@terms, :receiver) == some(:empty_handed)
    :out_of_postage(side) => @player(side).foul(@terms, side) == some(:out_of_postage(side))
  }
}
