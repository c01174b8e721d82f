// The targets that are to be booked together: one by itself, or some of a group's members.
import ./calendar { Span, Year }
import ./calibrators { Calibrator }
import ./estimate
import ./margins { planning_clearance, planning_limit, sun_drift }
import ./openings { Opening }
import ./passes { passes, sets }
import ./sky
import ./spans { gaps_between, merged }
import ./target { Target }

pub type Party {
  pub readonly year: Year,
  pub readonly members: List<Target>,
  // The calibrators that can serve them all. If they name one, there's no other.
  pub readonly shared: List<Calibrator>,
  // When one of those after the first is too low, or too near the Sun.
  times_out: List<Span>,
}
  claim @members.size >= 1 and every member in @members { member.agrees_with(@members[0]) }
  claim every it in @shared {
    @members[0].calibrator.candidates().has(it) and serves_all(it, @members)
  }
  claim every it in @members[0].calibrator.candidates() {
    if serves_all(it, @members) { @shared.has(it) }
  }
  claim if @members.size == 1 { @times_out.is_empty() }

pub fn serves_all(calibrator: Calibrator, members: [Target]) -> Bool {
  members.all(member => calibrator.can_serve(member.position, member.receiver.reach))
}

pub fn Party.new(first: Target, year: Year) -> Party {
  claim result.members == [first] and result.year == year

  Party { year, members: [first], shared: first.calibrators_in_reach(), times_out: [] }
}

// This goes on from what's known of the others, so that a large group is quick to put together.
fn Party.add(edit self, member: Target) {
  require member.agrees_with(@members[0])
  claim @members == old @members + [member] and @year == old @year

  @members.push(member)
  @shared = @shared.filter(it => it.can_serve(member.position, member.receiver.reach))
  @times_out = merged(@times_out + times_out_of(member, @year))
}

pub fn Party.along_with(self, member: Target) -> Party {
  require member.agrees_with(@members[0])
  claim result.members == @members + [member] and result.year == @year

  var larger = copy self
  larger.add(member)
  larger
}

// The party with one more member, who may be its first.
pub fn with_member(party: Party?, member: Target, year: Year) -> Party {
  if party is some(others) { others.along_with(member) } else { Party(member, year) }
}

// It's none if there are no members.
pub fn party_of(members: [Target], year: Year) -> Party? {
  var party = Party(try members.first(), year)
  for member in members[1..] { party.add(member) }

  party
}

// The parts of its period in which a member is too low or too near the Sun, in order of time.
fn times_out_of(member: Target, year: Year) -> List<Span> {
  source = sky.in_year(member.position, year)
  period = member.period(year)
  if not sets(source, planning_limit) { return [] }  // It's far from the Sun's path too.

  clear = passes(source, period, planning_limit)
    .filter(pass => source.angle_to(sky.sun_at(pass.middle())) >= planning_clearance + sun_drift)
  gaps_between(clear, period)
}

// The best is the one whose farthest member is nearest.
pub fn Party.best_calibrators(self) -> List<Calibrator> {
  @shared.sorted_by(it => @members.map(member => it.rank_for(member.position)).max() else 0)
}

// These are the first member's openings, less the times that don't suit one of the others.
pub fn Party.openings(self, calibrator: Calibrator, taken: [Span]) -> List<Opening> {
  estimate.openings_for(@members[0], calibrator, @year, taken + @times_out)
}
