test "a rally is carried by its last needed sneeze, and not before" {
  (rank, needed) = each((Rank.leader, 5), (Rank.follower, 11))
  var rally = Rally(600, 0, rank)
  for _ in 0..needed {
    expect not rally.is_carried
    rally.sneeze(3)
  }

  expect rally.is_carried
}

test "a day has both kinds of rally, in order, and each proposer sneezes first" (seed: Int) {
  rallies = invent_day(seed).rallies
  expect Rank.all.all(rank => rallies.any(rally => rally.rank == rank))
  expect rallies.map(rally => rally.minute).is_sorted()
  expect rallies.all(rally => rally.minute < 24 * 60 and rally.sneezers[0] == rally.proposer)
}
