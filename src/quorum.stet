// The rule that an entry needs enough races. Starters are built from Groups, and only this module
// can make one.
import ./anchors { Landmark }
import ./trees { Entry }

pub data Quorum { races: Size, needed: Size } where 1 <= needed <= races

pub fn Quorum.majority(races: Size) -> Quorum {
  require races >= 1
  claim result.races == races and 2 * result.needed > races and 2 * (result.needed - 1) <= races

  Quorum { races, needed: races / 2 + 1 }
}

// An entry of a past race. `row` is the race itself, or the item of a repeat that the entry is in.
pub data Member {
  race: Size,
  row: Int,
  path: Text,
  name: Text,
  facts_in_name: List<Landmark> = [],
  year: Text? = none,  // its race's, if that's known
  entry: Frozen<Entry>,
}

// Tells an entry from every other of any race, and is the same in each look at the races.
pub data MemberId { race: Size, path: Text }

pub fn Member.id(self) -> MemberId { MemberId { race: @race, path: @path } }

pub spec fn has_enough(members: [Member], quorum: Quorum) -> Bool {
  range_list(0, quorum.races).count(race => members.any(member => member.race == race))
    >= quorum.needed
}

// Many members from one race count once.
pub fn Quorum.race_count(self, members: [Member]) -> Int {
  claim result == range_list(0, @races).count(race => members.any(member => member.race == race))

  var count = 0
  for race in 0..@races {
    if members.any(member => member.race == race) { count += 1 }
  }

  count
}

pub fn Quorum.is_met(self, members: [Member]) -> Bool { @race_count(members) >= @needed }

// The entries of past races that become one entry of the starter.
pub type Group { pub readonly members: List<Member>, pub readonly quorum: Quorum }
  claim has_enough(@members, @quorum)

pub fn Quorum.admit(self, take members: List<Member>) -> Group? {
  claim (result is not none) == has_enough(old members, self)
  claim if result is some(group) { group.quorum == self and group.members == old members }

  if @is_met(members) { Group { members, quorum: self } } else { none }
}
