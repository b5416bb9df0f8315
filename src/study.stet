// One rally, modeled in clay around the origin.
import math { tau }
import ./clay
import ./engraving { Solid }
import ./geometry { fraction }
import ./pack { Dog }
import ./pillow
import ./votes { Rally }

pub data Study { solids: List<Solid> }

pub fn model(rally: Rally, dogs: [Dog]) -> Study {
  seats = List.filled_by(dogs.size, dog => tau * fraction(dog, dogs.size))
  pressing = clay.press_rally(rally, seats)
  outlines = pressing.lumps.map(lump => lump.outline)
  var solids: List<Solid> = [pressing.ring.solid()]
  for i, lump in pressing.lumps {
    solids.push(pillow.solid(lump.outline, dogs[lump.sneezer].whorl, outlines[i + 1..]))
  }

  Study { solids }
}
