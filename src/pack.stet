// The dogs of one pack.
import random
import ./whorls { Whorl }

pub type Rank = leader | follower

pub data Dog { name: Text, rank: Rank, whorl: Whorl }

pub type Pack { pub readonly dogs: List<Dog> }
  claim 6 <= @dogs.size <= 8
  // The first two dogs lead, and only they do.
  claim every i in 0..@dogs.size { (@dogs[i].rank == :leader) == (i < leader_count) }
  // No two dogs have the same whorl.
  claim every i in 0..@dogs.size {
    every j in 0..i { @dogs[i].whorl != @dogs[j].whorl }
  }
  // No two have the same name, even in capitals, which is all that the captions and the key know
  // them by.
  claim every i in 0..@dogs.size {
    every j in 0..i { @dogs[i].name.upper_ascii() != @dogs[j].name.upper_ascii() }
  }

pub const leader_count = 2

// Names for the first leader, or for both, spelled as they were typed.
pub type Leaders { pub readonly names: List<Text> }
  claim 1 <= @names.size <= leader_count
  claim if @names.size == 2 { @names[0].upper_ascii() != @names[1].upper_ascii() }
  // A name has 2 to 8 letters, all of which can be lettered.
  claim every name in @names {
    2 <= name.size <= 8 and every byte in name.bytes { byte is 'A'..='Z' | 'a'..='z' }
  }

Leaders is Shown {
  fn text(self) -> Text { @names.join(",") }
}

pub Leaders is FromText {
  misfit = "must be NAME or two different names as NAME,NAME, each of 2 to 8 letters from A to Z"

  fn read(text: Str) -> Leaders? {
    (first, rest) = text.cut(',')
    if not is_name(first) { return none }
    second = rest else return Leaders { names: [first] }
    if not is_name(second) or second.upper_ascii() == first.upper_ascii() { return none }
    Leaders { names: [first, second] }
  }
}

fn is_name(text: Str) -> Bool {
  2 <= text.size <= 8 and text.bytes.all(byte => byte.is_letter())
}

const names: List<Text> = [
  "Ash", "Burr", "Cinder", "Dusk", "Ember", "Fig", "Gourd", "Husk", "Ibis", "Jinx", "Kiln", "Loam",
  "Marula", "Nettle", "Ochre", "Pula", "Quill", "Reed", "Slip", "Tansy", "Umber", "Vlei", "Wick",
]

pub fn invent(edit rng: random.Rng) -> Pack {
  size = rng.between(6, 8)
  chosen_names = rng.sample(names, size)
  var dogs = List<Dog>()
  prove every i in 0..size {
    every j in 0..i {
      chosen_names[i].upper_ascii() != chosen_names[j].upper_ascii()
    }
  }

  for i in 0..size {
    invariant dogs.size == i and every j in 0..i { dogs[j].name == chosen_names[j] }

    unused = Whorl.all.filter(whorl => dogs.all(dog => dog.whorl != whorl))
    whorl = unused[rng.below(unused.size)]
    rank: Rank = if i < leader_count { :leader } else { :follower }
    dogs.push(Dog { name: chosen_names[i], rank, whorl })
  }

  Pack { dogs }
}

// A dog that has this name already takes the one that's given up, so that no two share one.
pub fn Pack.rename(edit self, dog: Size, name: Str) {
  require dog < @dogs.size
  claim is_same_but_for_names(self, old self)
  claim every i in 0..@dogs.size {
    before = (old @dogs)[i].name
    if i == dog {
      @dogs[i].name == name
    } else if before.upper_ascii() == name.upper_ascii() {
      @dogs[i].name == (old @dogs)[dog].name
    } else {
      @dogs[i].name == before
    }
  }

  if @dogs.find_where(other => other.name.upper_ascii() == name.upper_ascii()) is some(namesake) {
    @dogs[namesake].name = @dogs[dog].name
  }

  @dogs[dog].name = name
}

pub spec fn is_same_but_for_names(first: Pack, second: Pack) -> Bool {
  first.dogs.size == second.dogs.size and every i in 0..first.dogs.size {
    first.dogs[i].rank == second.dogs[i].rank and first.dogs[i].whorl == second.dogs[i].whorl
  }
}

test "every dog has a name and a whorl of its own" (seed: u32) {
  var rng = random.new(seed)
  dogs = invent(edit rng).dogs
  expect Set.of(dogs.map(dog => dog.name)).size == dogs.size
  expect Set.of(dogs.map(dog => dog.whorl)).size == dogs.size
}

test "a renamed dog's namesake takes its old name, and nothing else changes" {
  (dog, name, expected) = each(
    (0, "Bella", "Bella Umber Ember"),
    (0, "eMBER", "eMBER Umber Vlei"),
    (0, "Umber", "Umber Vlei Ember"),
    (1, "UMBER", "Vlei UMBER Ember"),
    (1, "Em", "Vlei Em Ember"),
  )

  var rng = random.new(6)
  before = invent(edit rng)
  var after = copy before
  after.rename(dog, name)
  expect after.dogs[..3].map(each_dog => each_dog.name).join(" ") == expected
  expect after.dogs[3..] == before.dogs[3..]
  for i, was in before.dogs { expect Dog { ..after.dogs[i], name: was.name } == was }
}

test "one or two names are read as they were typed" {
  typed = each("Bo", "McTavish", "bo,McTavish", "AZaz,zaZA", "Max,Maxi")
  expect Leaders.read(typed)?.names == typed.split(',').map(name => "{name}")
}

test "an empty, third, repeated, short or long name is refused" {
  typed = each(
    "",
    ",",
    "Bella,",
    ",Max",
    "Bo,,Max",
    "Bo,Max,",
    "Bo,Max,Rex",
    "Max,Max",
    "Max,mAX",
    "B",
    "Bo,M",
    "Butterfly",
    "Bo,Butterfly",
  )
  expect Leaders.read(typed) is none
}

test "a name with anything but the letters from A to Z is refused" {
  other = each(" ", "\t", "\n", "-", "'", "0", "@", "[", "`", "\{", "<", "ë", "ı")
  expect Leaders.read(each("{other}Bo", "B{other}o", "Bo,{other}Max", "Bo,Max{other}")) is none
}
