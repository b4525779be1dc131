// What's done once all of a batch's games have stopped: finding why, and sharing out the leftovers.
part of batch

// Shares out the leftovers, turns each board to South's side, and returns why each game ended.
inline fn Games.settle(edit self, batch: Batch) -> Row {
  proved require @fits(batch)

  claim never panics
  claim @boards.fits(batch.rules) and every reason in result { reason < 4 }
  claim every lane in 0..lane_count {
    before = (old self).lane(lane)
    if before.is_sound(batch.rules) and before.has_stopped(batch) {
      Finish { view: @boards.view(lane), reason: EndReason.all[result[lane]] }
        == before.finish(batch)
    }
  }

  reasons = @end_reasons(batch)
  spec ended = self
  @share_leftovers(batch.rules, equal(reasons, numbered(:target_reached)))
  spec shared = @boards
  @boards.turn_round(lane => @north_to_move[lane] != 0, batch.rules.direction == :opposed)

  // Seen from South's side, each lane has now finished as the model does.
  prove every lane in 0..lane_count {
    before = (old self).lane(lane)
    if before.is_sound(batch.rules) and before.has_stopped(batch) {
      Finish { view: @boards.view(lane), reason: EndReason.all[reasons[lane]] }
        == before.finish(batch)
    }
  } by {
    lane_is_settled(batch, ended.lane(lane), shared.view(lane), @boards.view(lane), reasons[lane])
  }

  reasons
}

// An idle lane stays as it ended, so its reason can be worked out afterward. Where there are
// several, the later ones here take priority.
inline fn Games.end_reasons(edit self, batch: Batch) -> Row {
  proved require @boards.fits(batch.rules)

  claim never panics
  claim identical(self, Games { ..old self, choices: @choices, playable_before: @playable_before })
  claim every lane in 0..lane_count {
    result[lane] < 4
      and if @lane(lane).has_stopped(batch) { result[lane] == Int(@lane(lane).reason(batch)) }
  }

  @count_choices(batch, @boards.other.any_seeds())
  var reasons = select(is_zero(@choices), numbered(:stuck), numbered(:cut_off))
  if batch.rules.ending == :either_row_empty {
    row_empty = is_zero(least(@boards.own.any_seeds(), @boards.other.any_seeds()))
    reasons = select(row_empty, numbered(:row_empty), reasons)
  }

  fullest = @fullest_store()
  select(lanes_where(lane => fullest[lane] > batch.most_stored), numbered(:target_reached), reasons)
}

inline fn numbered(reason: EndReason) -> Row { splat(u8(Int(reason))) }

// Moves the seeds that are left in the rows to the stores, except in the lanes of `left_alone`.
inline fn Games.share_leftovers(edit self, rules: Rules, left_alone: Mask) {
  proved require @boards.fits(rules)

  claim never panics
  claim @boards.fits(rules) and identical(self, Games { ..old self, boards: @boards })
  claim every lane in 0..lane_count {
    before = (old self).lane(lane)
    if before.is_sound(rules) and is_mask(left_alone[lane]) {
      @boards.view(lane)
        == if left_alone[lane] == 255 or rules.leftovers == :uncounted {
          before.view
        } else {
          before.shared_out(rules)
        }
    }
  }

  // The lanes in which the player who would move next gets their own row, and the other row.
  moved_last = equal(@north_moved_last, @north_to_move)
  (gets_own, gets_other) = match rules.leftovers {
    :to_owner => (splat(255), splat(0))
    :to_other => (splat(0), splat(255))
    :to_last_mover => (moved_last, moved_last)
    :uncounted => return
  }

  own = take_leftovers(edit @boards.own, left_alone)
  other = take_leftovers(edit @boards.other, left_alone)
  gain = add(only(own, gets_own), only(other, gets_other))
  @boards.own_store = add(@boards.own_store, gain)
  @boards.other_store = add(@boards.other_store, subtract(add(own, other), gain))

  // No board has more than 255 seeds, so none of those sums has wrapped.
  proof leftovers_fit_a_byte(old self, rules)
}

// Empties a row in the lanes that aren't left alone, and returns its seeds.
inline fn take_leftovers<room>(edit row: Pits<room>, left_alone: Mask) -> Row {
  claim row.count() == (old row).count()
  claim every lane in 0..lane_count {
    before = (old row).lane(lane)
    (if left_alone[lane] == 255 { row.lane(lane) == before and result[lane] == 0 })
      and if left_alone[lane] == 0 {
        row.lane(lane) == model.emptied(before, 0, before.size)
          and result[lane] == before.sum() % 256
      }
  }

  row.take_run(Run { start: splat(0), length: without(splat(255), left_alone) })
}
