import ./pack { Rank }
import ./samples { Minute }
import ./sculpture
import ./sight { Sight }
import ./whorls { Whorl }

test "every dog lies outside the ring with its nose toward it, and clear of its neighbors" {
  (count, radius, is_awake) = (each(6..=8), each(28.0, 43.0), each(false, true))
  whole = Ring.whole(radius)
  dogs = seats(count, Rally(600, 0, :leader)).map(angle => seated(whole, angle, is_awake))
  for i, dog in dogs {
    expect whole.spine.all(at => sculpture.distance(dog.pieces, geometry.raised(at, 3.8)) > 4.4)
    expect dog.snout.xy().dot(-dog.head.xy().normalize_or_zero()) > 0.85
    if i > 0 {
      expect sculpture.distance(dogs[i - 1].pieces, dog.head) > 6.0
    }
  }
}

test "each lump is hatched with its sneezer's whorl, and each dog's label numbers its sneezes" {
  set_time_limit(120s)
  dogs = [
    Dog { name: "Ash", rank: :leader, whorl: :cross },
    Dog { name: "Fig", rank: :leader, whorl: :spiral },
    Dog { name: "Reed", rank: :follower, whorl: :hairpin },
  ]

  var rally = Rally(600, 2, :follower)
  for dog in [2, 0, 2] { rally.sneeze(dog) }
  study = model(rally, dogs)
  expect study.subjects.map(dog => "{dog.name} {dog.sneezes}") == ["Ash 2", "Fig ", "Reed 1,3"]

  lumps = study.lumps
  expect lumps.size == 3 and lumps.all(lump => lump.hatchings[0].pen == :sanguine)
  for i, whorl in [Whorl.hairpin, Whorl.cross, Whorl.hairpin] {
    outline = study.pressing.lumps[i].outline
    expect lumps[i].hatchings[0].values == pillow.solid(outline, whorl, []).hatchings[0].values
    expect outline.nearest_edge(lumps[i].mesh.spots[0].at.xy()).distance < 0.0
  }
}

test "the latest lump comes from its sneezer's nose, and only the dogs that sneezed are awake" {
  set_time_limit(120s)
  (dogs, sneezer) = (votes.invent_day(6).pack.dogs, each(1, 4, 7))
  var rally = Rally(600, 0, :leader)
  for dog in [0, sneezer] { rally.sneeze(dog) }
  study = model(rally, dogs)
  faces = study.figurines.map(dog => {
    var total = Point3.zero()
    for spot in dog.face.mesh.spots { total += spot.at }
    total / F64(dog.face.mesh.spots.size)
  })

  expect faces.size == dogs.size and study.figurines.all(dog => dog.face.hatchings[0].pen == :black)
  latest = study.pressing.lumps[1].outline.center()
  expect faces.find_max_by(face => face.xy().normalize_or_zero().dot(latest)) == sneezer
  for i, face in faces {
    has_sneezed = rally.sneezers.has(i)
    expect (face.z > 9.0) == has_sneezed
    expect has_sneezed
      == study.sprays.any(spray => (eye.flatten(spray.threads[0][0] - face)).length() < 9.0)
    expect study.subjects.find_min_by(dog => (dog.middle - eye.flatten(face)).length()) == i
  }
}

test "a study's scene has its lumps, its dogs and their sprays" {
  set_time_limit(120s)
  day = votes.invent_day(6)
  study = model(day.rallies[0], day.pack.dogs)
  scene = study.scene(Point.zero())
  for solid in study.lumps + study.figurines.flat_map(dog => [dog.body, dog.face]) {
    expect scene.solids.count(other => other == solid) == 1
  }

  expect scene.sprays == study.sprays
}

test "a study's clay has the same shape at any scale" {
  set_time_limit(120s)
  day = votes.invent_day(6)
  studies = [1.0, each(0.5, 1.5)].map(scale => model(day.rallies[0], day.pack.dogs, scale))
  meshes = studies.map(study => study.scene(Point.zero()).solids.map(solid => solid.mesh))
  expect meshes[0] == meshes[1]
}

// The places on a study's eyes, snouts and noses that have another dog in front of them.
fn hidden_faces(study: Study) -> List<Point3> {
  view = Sight(study.figurines.map(dog => {
    var whole = dog.body.mesh
    whole.add(dog.face.mesh)
    whole
  }))

  var hidden = List<Point3>()
  for own, dog in study.figurines {
    expect dog.snout.size > 100
    for spot in dog.snout.map(i => dog.body.mesh.spots[i]) + dog.face.mesh.spots {
      in_front =
        view.hits(eye.flatten(spot.at)).filter(hit => hit.nearness > spot.at.dot(eye.toward))
      if in_front.any(hit => hit.surface != own) { hidden.push(spot.at) }
    }
  }

  hidden
}

test "the first leader's ear doesn't hide the second's face, in a pack of eight at a small ring" {
  set_time_limit(120s)
  (seed, rally) = each((214, 1), (714, 0))
  day = votes.invent_day(seed)
  expect hidden_faces(model(day.rallies[rally], day.pack.dogs)) == []
}

type PackSize = Int where 6 <= it <= 8

// How the dogs lie goes by the minute, the ring, the size of the pack and who's awake.
test "no dog hides any of another's eyes, snout or nose" (
  minute: Minute,
  rank: Rank,
  count: PackSize,
  sneezers: [Size; 3],
) {
  set_time_limit(300s)
  var rally = Rally(minute, 0, rank)
  for dog in sneezers { rally.sneeze(dog % count) }
  expect hidden_faces(model(rally, votes.invent_day(6).pack.dogs[..count])) == []
}

// A dog only ducks for those behind it on its own side of the ring. So these are all the cases for
// the largest pack at the smallest ring, where they lie closest.
test "at every minute, and whoever is awake, the dogs can duck far enough" {
  set_time_limit(300s)
  whole = Ring.whole(clay.ring_radius(5))
  pack_of_eight: [Size; 8] = [0, 1, 2, 3, 4, 5, 6, 7]
  for minute in 330..=1140 {
    angles = seats(8, Rally(minute, 0, :leader))
    for bits in 0..16 {
      awake = pack_of_eight.filter(dog => (bits >> min(dog, 7 - dog)) % 2 == 1)
      expect gathered(whole, angles, awake).size == 8
    }
  }
}
