// The shared pipe: a trunk from the supply, and the branches that leave its far end.
import server/store
import ./layout { Layout }
import ./units { litre, minute, Volume }

// An idle section gets 63% of the way back to room temperature in this time.
const warming_time = 45 * minute

// A section's warmth is the liquid that it would turn to gas before it let any through.
type Section { full_warmth: Volume, warmth: Volume, is_carrying: Bool = false }
  where warmth <= full_warmth

pub Section is store.Row

fn Section.new(full_warmth: Volume) -> Section { Section { full_warmth, warmth: full_warmth } }

fn Section.is_cold(self) -> Bool { 10 * @warmth <= @full_warmth }

// Returns how much of the liquid comes out of the far end.
fn Section.carry(edit self, liquid: Volume) -> Volume {
  boiled = min(liquid, @warmth)
  @warmth -= boiled
  @is_carrying = true
  liquid - boiled
}

fn Section.tick(edit self) {
  if not @is_carrying { @warmth += (@full_warmth - @warmth).ceil_div(warming_time) }
  @is_carrying = false
}

pub type Pipe { trunk: Section, branches: List<Section> }
  claim every method { @branch_count() == old @branch_count() }

pub Pipe is store.Row

pub fn Pipe.new(layout: Layout) -> Pipe {
  Pipe {
    trunk: Section(layout.trunk_chill_litres * litre),
    branches: layout.branches.map(branch => Section(branch.chill_litres * litre)),
  }
}

pub fn Pipe.branch_count(self) -> Size { @branches.size }

// The liquid that would turn to gas before any reached a vessel on this branch.
pub fn Pipe.chill_cost(self, branch: Size) -> Size { @trunk.warmth + @branches[branch].warmth }

// The same, if the trunk were already cold.
pub fn Pipe.branch_chill_cost(self, branch: Size) -> Size { @branches[branch].warmth }

// The same, if the whole way were at room temperature.
pub fn Pipe.full_chill_cost(self, branch: Size) -> Size {
  @trunk.full_warmth + @branches[branch].full_warmth
}

// Each section is judged by itself, or a cold trunk would hide any number of short, warm branches.
pub fn Pipe.is_cold(self, branch: Size) -> Bool {
  require branch < @branches.size

  claim result == not @has_warm_section(branch)

  @trunk.is_cold() and @branches[branch].is_cold()
}

// Sends liquid toward a branch, and returns how much arrives. The rest is vented into the room.
pub fn Pipe.carry(edit self, branch: Size, liquid: Volume) -> Volume {
  require branch < @branches.size

  // Every drop either arrives or chills the pipe, and none arrives through a warm one.
  claim liquid == result + old @chill_cost(branch) - @chill_cost(branch)
  claim result == max(liquid - old @chill_cost(branch), 0)

  // Any flow at all keeps the pipe from warming, but sending nothing doesn't.
  claim if liquid > 0 { @is_carrying(branch) } else { identical(self, old self) }
  claim every other in 0..@branch_count() {
    @chill_cost(other) <= (old self).chill_cost(other)
      and (@is_carrying(other) or not (old self).is_carrying(other))
  }

  // No other branch is chilled.
  claim every other in 0..@branch_count() {
    other == branch or @branch_chill_cost(other) == (old self).branch_chill_cost(other)
  }

  // The chilling adds up over all of a second's sends.
  claim every earlier: Pipe {
    if (old self).has_only_carried_since(earlier) {
      @has_only_carried_since(earlier)
        and @chilling_since(earlier) == (old self).chilling_since(earlier) + liquid - result
    }
  }

  if liquid == 0 { return 0 }
  past_trunk = @trunk.carry(liquid)
  @branches[branch].carry(past_trunk)
}

// Ends a second, in which the sections that carried nothing have warmed.
pub fn Pipe.tick(edit self) {
  claim every branch in 0..@branch_count() {
    if (old self).is_carrying(branch) { @chill_cost(branch) == (old self).chill_cost(branch) }
  }

  claim every branch in 0..@branch_count() {
    @branch_chill_cost(branch) >= (old self).branch_chill_cost(branch)
  }

  claim every earlier: Pipe {
    if (old self).has_only_carried_since(earlier) {
      @chilling_since(earlier) == (old self).chilling_since(earlier)
    }
  }

  @trunk.tick()
  for edit section in @branches { section.tick() }
}

// ## Terms for claims

// Whether the branch or the trunk needs over a tenth of its own full chill.
pub spec fn Pipe.has_warm_section(self, branch: Size) -> Bool {
  any section in [@trunk, @branches[branch]] { section.warmth > section.full_warmth / 10 }
}

pub spec fn Pipe.has_no_warmth(self, branch: Size) -> Bool {
  @trunk.warmth == 0 and @branches.get(branch)?.warmth == 0
}

// Whether liquid has been sent toward this branch in the current second.
pub spec fn Pipe.is_carrying(self, branch: Size) -> Bool {
  branch < @branches.size and @trunk.is_carrying and @branches[branch].is_carrying
}

// The liquid that it took to chill those sections that are colder than they were.
pub spec fn Pipe.chilling_since(self, earlier: Pipe) -> Int {
  shared_count = min(@branches.size, earlier.branches.size)
  @trunk.chilling_since(earlier.trunk)
    + range_list(0, shared_count).sum(i => @branches[i].chilling_since(earlier.branches[i]))
}

spec fn Section.chilling_since(self, earlier: Section) -> Int { max(earlier.warmth - @warmth, 0) }

// No section has warmed, and any that's colder won't warm at the end of this second.
pub spec fn Pipe.has_only_carried_since(self, earlier: Pipe) -> Bool {
  @branches.size == earlier.branches.size
    and @trunk.has_only_carried_since(earlier.trunk)
    and every i, section in @branches { section.has_only_carried_since(earlier.branches[i]) }
}

spec fn Section.has_only_carried_since(self, earlier: Section) -> Bool {
  @warmth == earlier.warmth or (@warmth < earlier.warmth and @is_carrying)
}

pub spec fn Pipe.after_carrying(self, branch: Size, liquid: Volume) -> Pipe {
  var pipe = self
  if branch < @branches.size { _ = pipe.carry(branch, liquid) }
  pipe
}
