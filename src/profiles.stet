// How a trail's band of threads changes along its way: how it spreads, how it frays and how high it
// lies. A `run` is a distance along the trail from its lump, and threads are counted from one side.
import ./geometry { noise, ramp, xy }
import ./trails { Trail, crease_height, step }

// `variety` makes each trail's noise its own. The band starts to spread at about `spread_at`, and
// has no threads left after `bare_from`.
pub type Profile {
  pub readonly thread_count: Size,
  scale: F64,
  variety: F64,
  inside_length: F64,
  spread_at: F64,
  bare_from: F64,
}

// The last stretch of a trail has no threads.
const bare_length = 52.0

// So that the bands don't all spread at once, each starts up to this much sooner or later.
const spread_jitter = 8.0

pub fn Profile.new(all: [Trail], own: Size, scale: F64) -> Profile {
  // The fewer the trails, the broader each can be. Threads keep their spacing on paper, so their
  // count goes by the scale. It's odd, so that there's a middle one.
  breadth = if all.size > 6 { 7.0 } else { 11.0 }
  variety = F64(own)
  jitter = spread_jitter * noise(xy(variety, 0.5), 0.7)
  Profile {
    thread_count: 2 * (breadth * scale / 2.0).to_int_clamped() + 1,
    scale,
    variety,
    inside_length: all[own].inside_length,
    spread_at: narrow_length(all, own, room: 0.75 * breadth) + jitter,
    bare_from: step * F64(all[own].path.size) - bare_length,
  }
}

// How much farther than the gap a trail may stay narrow.
const longest_wait = 80.0

// The trails leave the ring side by side, and would merge if they spread before they had this much
// room. Those of one dog may never part, so none waits for long.
fn narrow_length(all: [Trail], own: Size, room: F64) -> F64 {
  var run = all[own].inside_length
  others = all[..own] + all[own + 1..]
  while run < all[own].inside_length + longest_wait {
    at = all[own].path[(run / step).to_int_clamped()]
    if others.all(other => other.path.all(near => (near - at).length() > room)) { break }
    run += 2.0
  }

  run
}

// How many threads this one is from the middle one, with a sign for its side.
pub fn Profile.offset(self, thread: Size) -> F64 { F64(thread) - @outermost() }

fn Profile.outermost(self) -> F64 { F64(@thread_count / 2) }

pub fn Profile.has_thread(self, thread: Size, run: F64) -> Bool {
  @has_joined(thread, run) and not @is_worn_away(thread, run)
}

// Spreading starts this far before `spread_at`, and ends this far after it.
const spreads_before = 14.0
const spreads_after = 70.0

// Goes from 0 where the band is narrow to 1 where it has fully spread.
fn Profile.spread(self, run: F64) -> F64 {
  ramp(run, @spread_at - spreads_before, @spread_at + spreads_after)
}

// At full size, threads are this far apart in a crease. They're farther apart on the lump, where
// they start among its ridges, and again once they've spread.
const crease_spacing = 0.6
const extra_on_lump = 0.4
const extra_when_spread = 0.45

// A band that has spread swells and thins, about once in this length.
const swell_length = 45.0

// The distance between two threads.
pub fn Profile.spacing(self, run: F64) -> F64 {
  on_lump = 1.0 - ramp(run, start: 8.0, end: 20.0)
  swell = 1.0 + 0.5 * noise(xy(run, 99.0 * @variety), size: swell_length)
  (crease_spacing + extra_on_lump * on_lump + extra_when_spread * @spread(run) * swell) / @scale
}

// The threads start in three turns, this far apart, so that a band has no straight end.
const stagger = 2.0

// How far a thread's strip reaches to either side, as a share of the spacing. It's at its full
// width once every thread has started.
pub fn Profile.margin(self, run: F64) -> F64 { 0.5 * ramp(run, 0.0, 2.0 * stagger) }

// In threads. A band leans as it spreads, so that its two sides gain threads in turn, and it
// reaches a little beyond its outermost thread, so that the lean doesn't lose that one.
const lean = 0.2
const overreach = 0.4

// Only the middle threads run between the lumps. The others join them as the band spreads.
fn Profile.has_joined(self, thread: Size, run: F64) -> Bool {
  // At a small scale, a band of three threads would cover too much of the whorls.
  narrow_reach = if @scale < 0.75 { 0.0 } else { 1.0 }
  spread = @spread(run)
  reach = narrow_reach + (@outermost() - narrow_reach + overreach) * spread
  run > stagger * F64(thread % 3) and (@offset(thread) + lean * spread).abs() <= reach
}

// Threads fray over this length before the band is bare, into dashes of about this length.
const fray_length = 130.0
const dash_length = 9.0

// A thread's strength varies from 0 to 1, and it breaks wherever the wear is more than that. By the
// end, the middle thread has this much wear, and the outermost have this much more.
const middle_wear = 0.7
const extra_edge_wear = 0.45

fn Profile.is_worn_away(self, thread: Size, run: F64) -> Bool {
  worn = ramp(run, @bare_from - fray_length, @bare_from)
  wear = worn * (middle_wear + extra_edge_wear * @offset(thread).abs() / @outermost())
  strength = 0.5 + 0.5 * noise(xy(run, 31.0 * F64(thread) + 217.0 * @variety), size: dash_length)
  run > @bare_from or strength < wear
}

// A band that lay closer to the table would count as part of it, and shadows would show through.
pub const least_height = 0.4

// How far a band starts above the creases, to clear the top of its lump.
const lump_rise = 5.5

// It starts above its own lump, sinks into the creases, and comes down to the table as it leaves
// the ring.
pub fn Profile.height(self, run: F64) -> F64 {
  sunk = ramp(run, start: 9.0, end: 21.0)
  landed = ramp(run, start: @inside_length - 5.0, end: @inside_length + 15.0)
  max(0.1 + (crease_height + lump_rise * (1.0 - sunk)) * (1.0 - landed), least_height)
}
