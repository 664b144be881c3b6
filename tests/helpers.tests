// Small fleets for the tests. A member's domain is the first letter of its name, and every rollout
// is from version 1 to version 2.

import rollout { Group, Member, Plan }

pub fn at(seconds: Int) -> Moment { Moment.epoch() + seconds * 1s }

pub fn names(words: Str) -> List<Text> { words.words().map(word => "{word}") }

// The group is named by its members.
pub fn group(members: Str, required: Size) -> Group<Text> {
  Group { name: members, members: names(members), required }
}

pub fn plan(members: Str, take groups: List<Group<Text>> = []) -> Plan<Text, Int> {
  Plan {
    members: names(members).map(id => Member { id, domain: id.first_bytes(1), version: 1 }),
    groups,
    target: 2,
  }
}
