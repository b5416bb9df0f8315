test "a rally is carried by its last needed sneeze, and not before" {
  (rank, needed) = each((Rank.leader, 5), (Rank.follower, 11))
  var rally = Rally(600, 0, rank)
  for _ in 0..needed {
    expect not rally.is_carried
    rally.sneeze(3)
  }

  expect rally.is_carried
}

test "a day has both kinds of rally, in order, and each proposer sneezes first" (seed: Int) {
  rallies = invent_day(seed).rallies
  expect Rank.all.all(rank => rallies.any(rally => rally.rank == rank))
  expect rallies.map(rally => rally.minute).is_sorted()
  expect rallies.all(rally => rally.minute < 24 * 60 and rally.sneezers[0] == rally.proposer)
}

test "a heading gives the time, the proposer and whether it leads" {
  day = invent_day(6)
  (leader, follower) = (day.pack.dogs[1].name, day.pack.dogs[2].name)
  expect day.heading(Rally(425, 1, :leader)) == "07:05 {leader}, a leader, proposes"
  expect day.heading(Rally(0, 2, :follower)) == "00:00 {follower} proposes"
  expect day.heading(Rally(1439, 2, :follower)) == "23:59 {follower} proposes"
}

fn dog_named(day: Day, name: Str) -> Size {
  day.pack.dogs.find_where(dog => dog.name == name) else panic("no such dog")
}

fn number(digits: Str) -> Int { digits.to_int() else panic("not a number") }

test "the whole day can be read back from its story" (seed: Int) {
  expect_read_back(invent_day(seed))
}

fn expect_read_back(day: Day) {
  story = day.story()
  expect story.lines().size == day.rallies.size
  for i, line in story.lines() {
    rally = day.rallies[i]
    [heading, voters, outcome] = line.split_text(". ") else panic("three sentences")
    expect heading == day.heading(rally) and outcome == "{rally.outcome()}."

    expect 60 * number(heading[..2]) + number(heading[3..5]) == rally.minute
    (proposer, title) = heading[6..].trim_suffix(" proposes").cut(',')
    is_leader = title == " a leader,"
    expect dog_named(day, proposer) == rally.proposer
    expect is_leader == (day.pack.dogs[rally.proposer].rank == :leader)

    sneezers = voters.split_text(", ").map(name => dog_named(day, name))
    expect sneezers == rally.sneezers

    needed = if is_leader { 5 } else { 11 }
    ending = if i == day.rallies.size - 1 { "the hunt begins" } else { "the pack dozes on" }
    expect outcome == "{sneezers.size} of {needed} sneezes: {ending}."
  }
}

test "a day keeps its votes and a name for each dog, even if leaders take others' names" (
  seed: Int,
  first: u8,
  second: u8,
) {
  day = invent_day(seed)
  choices = day.pack.dogs.map(dog => dog.name.lower_ascii()) + ["Bo", "McTavish"]
  var typed: List<Text> = [choices[first % choices.size]]
  typed.push_unique(choices[second % choices.size])
  named = day.with_leaders(Leaders.read(typed.join(",")) else panic("good names"))

  names = named.pack.dogs.map(dog => dog.name)
  expect names[..typed.size] == typed and named.rallies == day.rallies
  expect Set.of(names.map(name => name.upper_ascii())).size == day.pack.dogs.size
  expect_read_back(named)
}
