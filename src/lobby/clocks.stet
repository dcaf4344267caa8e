// Runs the turns' clocks, and acts on what they do.
part of lobby

pub fn Lobby.tables_with_clock_due(self, cutoff: MonotonicTime) -> List<Text> {
  @tables.keys_where((_, game_table) => game_table.is_clock_due(cutoff))
}

// The table may have changed, or gone, since it was found to be due.
pub fn Lobby.run_clock(edit self, edit tx: Tx, table_name: Str, cutoff: MonotonicTime) {
  // Nothing that the clock does counts as a line.
  claim never uses Lobby.hear

  // It doesn't run ahead of any player's lines.
  claim before GameTable.run_clock(_, until, _) {
    until <= cutoff and (old self).has_caught_up(table_name, until)
  }

  claim before GameTable.leave(_, leaver) {
    last GameTable.run_clock(_) returned some(:missed_again(mover)) and mover.client == leaver
  }

  if not @tables.has(table_name) { return }
  until = @caught_up_to(table_name, cutoff)
  event = @tables.at_to_edit(table_name).run_clock(until, Clock.monotonic()) else return
  match event {
    :warning(mover) => if not mover.is_away {
      @tell(edit tx, mover.client, "{turn_clock.warning_seconds} seconds left.")
    }
    :folded(news) => {
      @send_news_and_views(edit tx, table_name, news)
      @prune_seats_and_tables(edit tx, table_name)
    }
    :missed_again(mover) => {
      @tell_table(edit tx, table_name, "{mover.name} is out of time again.")
      if mover.is_away {
        @free_seat(edit tx, mover.client, table_name)
      } else {
        @free_seat_and_tell_player(edit tx, mover.client, table_name)
      }
    }
  }
}
