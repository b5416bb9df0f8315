// One rally, modeled in clay around the origin.
import math { pi }
import ./clay { Pressing }
import ./engraving { Scene }
import ./figure { Figure }
import ./geometry { direction, noise, xy }
import ./pack { Dog }
import ./pillow
import ./ring { Ring, coil_radius, joint_angle }
import ./votes { Rally }

pub data Study { pressing: Pressing, scene: Scene }

pub fn model(rally: Rally, dogs: [Dog]) -> Study {
  angles = seats(dogs.size, rally)
  pressing = clay.press_rally(rally, angles)
  outlines = pressing.lumps.map(lump => lump.outline)
  var solids = pressing.ring.crumbs()
  solids.push(pressing.ring.solid())
  for i, lump in pressing.lumps {
    solids.push(pillow.solid(lump.outline, dogs[lump.sneezer].whorl, outlines[i + 1..]))
  }

  for i, dog in dogs {
    solids.append(seated(pressing.ring, angles[i], rally.sneezers.has(i)).solids(dog))
  }

  Study { pressing, scene: Scene { solids } }
}

// Returns the angle of each dog's nose. The dogs keep their order all day, and leave the near side
// open, so that they don't hide the lumps.
fn seats(count: Size, rally: Rally) -> List<F64> {
  opening = 0.27 * pi
  List.filled_by(count, dog => {
    fidget = 0.06 * noise(xy(F64(dog), F64(rally.minute)), 0.7)
    joint_angle + opening + 2.0 * (pi - opening) * geometry.fraction(dog, count - 1) + fidget
  })
}

// Bodies swing toward the left or the right, where they're seen from the side.
fn seated(ring: Ring, angle: F64, is_awake: Bool) -> Figure {
  outward = direction(angle)
  nose = outward * (ring.radius + 2.0 * coil_radius + 4.0)
  sideways = xy(outward.x.sign(), 0.35 * noise(nose, 3.0))
  back = (sideways + outward * 0.5).normalize_or_zero()
  curl = (if is_awake { 0.1 } else { 0.8 }) + 0.45 * noise(nose, 1.3)

  // A dog with its back to the viewer turns its head aside, or its face couldn't be seen.
  facing = -xy(outward.x, min(outward.y, 0.4 * outward.y)).normalize_or_zero()
  figure.lying(nose, facing, back, curl, is_awake)
}
