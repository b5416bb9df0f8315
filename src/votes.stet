// A pack's day: the rallies that fizzle out, and the one that starts the hunt.
import random
import ./pack { Leaders, Pack, Rank }

pub table sneezes_needed(proposer: Rank) -> Size {
  :leader   => 5
  :follower => 11
}

claim sneezes_needed(:leader) < sneezes_needed(:follower)

// One vote on whether to hunt. A dog is named by its position in the pack.
pub type Rally {
  pub readonly minute: Int,  // since midnight
  pub readonly proposer: Size,
  pub readonly rank: Rank,  // the proposer's
  pub readonly sneezers: List<Size> = [],
  pub readonly is_carried: Bool = false,
}
  claim @sneezers.size <= sneezes_needed(@rank)
  claim @is_carried == (@sneezers.size == sneezes_needed(@rank))

pub fn Rally.new(minute: Int, proposer: Size, rank: Rank) -> Rally {
  Rally { minute, proposer, rank }
}

pub fn Rally.needed(self) -> Size { sneezes_needed(@rank) }

// Once a rally is carried the pack has left, so there can be no more sneezes.
pub fn Rally.sneeze(edit self, dog: Size) {
  require not @is_carried
  claim @sneezers == old @sneezers + [dog]
  claim @rank == old @rank and @proposer == old @proposer and @minute == old @minute

  @sneezers.push(dog)
  @is_carried = @sneezers.size == sneezes_needed(@rank)
}

pub type Day { pub readonly pack: Pack, pub readonly rallies: List<Rally> }
  claim 3 <= @rallies.size <= 4
  // The last rally starts the hunt, and no other does.
  claim every i in 0..@rallies.size { @rallies[i].is_carried == (i == @rallies.size - 1) }
  claim every rally in @rallies { is_sound(rally, @pack) }
  // There's always a ring of each size.
  claim any rally in @rallies { rally.rank == :leader }
  claim any rally in @rallies { rally.rank == :follower }
  // The rallies follow one another, within one day.
  claim every rally in @rallies { 0 <= rally.minute < 24 * 60 }
  claim every i in 1..@rallies.size { @rallies[i - 1].minute < @rallies[i].minute }

// The rally's count is the one for its proposer, who sneezes first. Only the pack's dogs vote, and
// if it fails it's as near to half filled as can be.
spec fn is_sound(rally: Rally, dogs_of: Pack) -> Bool {
  rally.proposer < dogs_of.dogs.size
    and rally.rank == dogs_of.dogs[rally.proposer].rank
    and rally.sneezers.first() == rally.proposer
    and (every dog in rally.sneezers { dog < dogs_of.dogs.size })
    and (rally.is_carried or -1 <= 2 * rally.sneezers.size - sneezes_needed(rally.rank) <= 1)
}

pub fn invent_day(seed: Int) -> Day {
  var rng = random.new(seed)
  dogs_of = pack.invent(edit rng)

  // Every day has both sizes of ring, so that they can be compared.
  var ranks: List<Rank> = [:leader, :follower, :follower]
  if rng.chance(0.35) { ranks.push(:leader) }
  rng.shuffle(edit ranks)

  var rallies = List<Rally>(), minute = rng.between(330, 450)
  for i, rank in ranks {
    rallies.push(hold_rally(dogs_of, rank, minute, i == ranks.size - 1, edit rng))
    minute += rng.between(130, 230)
  }

  Day { pack: dogs_of, rallies }
}

fn hold_rally(
  dogs_of: Pack,
  rank: Rank,
  minute: Int,
  is_last: Bool,
  edit rng: random.Rng,
) -> Rally {
  claim is_sound(result, dogs_of)
  claim result.is_carried == is_last
  claim result.rank == rank and result.minute == minute

  size = dogs_of.dogs.size
  proposer = match rank {
    :leader => rng.below(pack.leader_count)
    :follower => rng.between(pack.leader_count, size - 1)
  }

  var rally = Rally(minute, proposer, rank)
  count = if is_last { rally.needed() } else { (rally.needed() + rng.below(2)) / 2 }
  rally.sneeze(proposer)
  while rally.sneezers.size < count { rally.sneeze(next_sneezer(rally.sneezers, size, edit rng)) }
  rally
}

// Sneezing is catching, so dogs that haven't sneezed yet are the likeliest.
fn next_sneezer(so_far: [Size], pack_size: Size, edit rng: random.Rng) -> Size {
  require pack_size > 0
  claim result < pack_size

  loop {
    dog = rng.below(pack_size)
    if rng.chance(0.15.powi(so_far.count(earlier => earlier == dog))) { return dog }
  }
}

pub fn Day.with_leaders(self, leaders: Leaders?) -> Day {
  // It's the same day, and with no names it's the very same.
  claim identical(result.rallies, @rallies) and pack.is_same_but_for_names(result.pack, @pack)
  claim if leaders is none { identical(result, self) }

  // The names go to the first dogs, and any other keeps its own unless a leader was given that.
  claim if leaders is some(given) {
    every i, dog in @pack.dogs {
      if i < given.names.size {
        result.pack.dogs[i].name == given.names[i]
      } else {
        result.pack.dogs[i].name == dog.name
          or any name in given.names { name.upper_ascii() == dog.name.upper_ascii() }
      }
    }
  }

  chosen = leaders else return self
  var renamed = @pack
  for dog, name in chosen.names { renamed.rename(dog, name) }
  Day { pack: renamed, rallies: @rallies }
}

// Says who proposed a rally and when, as in "07:05 Ash, a leader, proposes".
pub fn Day.heading(self, rally: Rally) -> Text {
  time = "{(rally.minute / 60).zero_pad(2)}:{(rally.minute % 60).zero_pad(2)}"
  title = if rally.rank == :leader { ", a leader," } else { "" }
  "{time} {@pack.dogs[rally.proposer].name}{title} proposes"
}

pub fn Rally.outcome(self) -> Text {
  ending = if @is_carried { "the hunt begins" } else { "the pack dozes on" }
  "{@sneezers.size} of {@needed()} sneezes: {ending}"
}

// Tells the day in words, with a line for each rally.
pub fn Day.story(self) -> Text {
  lines = @rallies.map(rally => {
    voters = rally.sneezers.map(dog => @pack.dogs[dog].name).join(", ")
    "{@heading(rally)}. {voters}. {rally.outcome()}."
  })

  lines.join("\n")
}
