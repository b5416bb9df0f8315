// The dogs of one pack.
import random
import ./whorls { Whorl }

pub type Rank = leader | follower

pub data Dog { name: Text, rank: Rank, whorl: Whorl }

pub type Pack { pub readonly dogs: List<Dog> }
  claim 6 <= @dogs.size <= 8
  // The first two dogs lead, and only they do.
  claim every i in 0..@dogs.size { (@dogs[i].rank == :leader) == (i < leader_count) }
  // No two dogs have the same whorl.
  claim every i in 0..@dogs.size {
    every j in 0..i { @dogs[i].whorl != @dogs[j].whorl }
  }
  // No two have the same name, which is all that the captions and the key know them by.
  claim every i in 0..@dogs.size {
    every j in 0..i { @dogs[i].name != @dogs[j].name }
  }

pub const leader_count = 2

const names: List<Text> = [
  "Ash", "Burr", "Cinder", "Dusk", "Ember", "Fig", "Gourd", "Husk", "Ibis", "Jinx", "Kiln", "Loam",
  "Marula", "Nettle", "Ochre", "Pula", "Quill", "Reed", "Slip", "Tansy", "Umber", "Vlei", "Wick",
]

pub fn invent(edit rng: random.Rng) -> Pack {
  size = rng.between(6, 8)
  chosen_names = rng.sample(names, size)
  var dogs = List<Dog>()
  prove every i in 0..size {
    every j in 0..i { chosen_names[i] != chosen_names[j] }
  }

  for i in 0..size {
    invariant dogs.size == i and every j in 0..i { dogs[j].name == chosen_names[j] }

    unused = Whorl.all.filter(whorl => dogs.all(dog => dog.whorl != whorl))
    whorl = unused[rng.below(unused.size)]
    rank: Rank = if i < leader_count { :leader } else { :follower }
    dogs.push(Dog { name: chosen_names[i], rank, whorl })
  }

  Pack { dogs }
}

test "every dog has a name and a whorl of its own" (seed: u32) {
  var rng = random.new(seed)
  dogs = invent(edit rng).dogs
  expect Set.of(dogs.map(dog => dog.name)).size == dogs.size
  expect Set.of(dogs.map(dog => dog.whorl)).size == dogs.size
}
