// The room that a machine has to move in. Distances are in cells, between the machines' centers.
import shading { Vec2, clamp, vec2 }
import ./grid { is_on_site, site_size }
import ./laws

// Machines are solid, and never come closer than this.
const least_gap: F32 = 7

// They begin to slide around each other this far apart, and keep half as far from the fence.
pub const clearance: F32 = 7.4

// The chain can be hooked from this far away, and never spans more.
pub const chain_reach: F32 = 16

// Nothing moves farther than this in one tick. It's a little over what driving or towing asks for.
pub const longest_step: F32 = 0.2

// `others` are where the other machines are, and `chained_to` is the one at the end of the chain.
pub data Room { others: List<Vec2> = [], chained_to: Vec2? = none }

pub fn Room.allows(self, place: Vec2) -> Bool {
  is_on_site(place)
    and @others.all(other => (place - other).length() >= least_gap)
    and (@chained_to is not some(end) or (place - end).length() <= chain_reach)
}

// Returns where a step ends. In a tight spot it's cut short, and with no room it goes nowhere.
pub fn Room.end_of_step(self, from: Vec2, step: Vec2) -> Vec2 {
  claim identical(result, from) or (@allows(result) and laws.is_one_step(from, result))

  for parts in [1, 4, 16] {
    if @try_step(from, step / F32(parts)) is some(place) { return place }
  }

  from
}

// Slides along the fence, and around a machine that's in the way, or else squeezes straight on.
fn Room.try_step(self, from: Vec2, step: Vec2) -> Vec2? {
  claim if result is some(place) { @allows(place) and laws.is_one_step(from, place) }

  for other in @others {
    toward = (other - from).normalize_or_zero()
    if (other - from).length() >= clearance or step.dot(toward) <= 0 { continue }
    around = fenced_in(from + (step - toward * step.dot(toward)))
    if @is_open(from, around) { return around }
  }

  straight = fenced_in(from + step)
  if @is_open(from, straight) { straight } else { none }
}

// The whole way has to be clear, or a machine could hop through a gap that it doesn't fit.
fn Room.is_open(self, from: Vec2, to: Vec2) -> Bool {
  (way, length) = ((to - from).normalize_or_zero(), (to - from).length())
  length <= longest_step and @allows(to) and @others.all(other => {
    nearest = from + way * clamp((other - from).dot(way), 0, length)
    (nearest - other).length() >= least_gap
  })
}

pub fn fenced_in(place: Vec2) -> Vec2 {
  margin = vec2(clearance, clearance) / 2
  place.max(margin).min(site_size - margin)
}
