// Pairs are counted, so that this also fails if one roll tells much about the next.
fn is_even_handed(step: u32) -> Bool {
  var seen = [0; 36], counter: u32 = 0
  for _ in 0..36_000 {
    seen[Int(roll(counter, 6)) * 6 + roll(counter +% step, 6)] += 1
    counter = counter +% step +% step
  }

  seen.all(times => 880 <= times <= 1120)
}

test "one playout's rolls are fair" { expect is_even_handed(stride) }

test "neighboring seeds give unrelated rolls" { expect is_even_handed(1) }

test "each lane rolls what its own counter stands for" (
  seeds: [u32; lane_count],
  counts: Row,
  held: Row,
) {
  var dice = Dice(seeds)
  dice.advance_unless(held)
  dice.advance()
  for lane, rolled in dice.roll(counts) {
    rolls_taken: u32 = if held[lane] == 0 { 3 } else { 2 }
    expect rolled == roll(seeds[lane] +% rolls_taken *% stride, counts[lane])
  }
}
