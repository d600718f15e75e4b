// A group is a subset of up to eight members, with one bit for each. So a group is also an index
// into a table that has a row for every subset, and it comes after all of its own subsets there.

pub const max_members = 8
pub const count = 256

pub type Member = Int where 0 <= it < max_members
pub type Group = u8

pub const nobody: Group = 0
pub const everyone: Group = 255

pub fn has(group: Group, member: Member) -> Bool {
  // Claims elsewhere use this too, so it's pinned down here without bit operators.
  claim result == (Int(group) / 2.power(member) % 2 == 1)

  ((group >> member) & 1) == 1
}

pub fn plus(group: Group, member: Member) -> Group { group | (u8(1) << member) }

pub fn minus(group: Group, member: Member) -> Group {
  claim if has(group, member) { result < group and size(result) == size(group) - 1 }
  claim every other in 0..max_members {
    has(result, other) == (has(group, other) and other != member)
  }

  group & ~(u8(1) << member)
}

pub fn union(a: Group, b: Group) -> Group {
  claim every member: Member { has(result, member) == (has(a, member) or has(b, member)) }

  a | b
}

pub fn includes(whole: Group, part: Group) -> Bool {
  claim result == every member in 0..max_members { has(whole, member) or not has(part, member) }
  claim if result { part <= whole }

  (whole & part) == part
}

pub fn size(group: Group) -> Int {
  claim 0 <= result <= max_members

  group.count_ones()
}

pub proof fn same_members(a: Group, b: Group) {
  require every member in 0..max_members { has(a, member) == has(b, member) }
  claim a == b
}

pub proof fn members_leave_in_any_order(group: Group, a: Member, b: Member) {
  claim minus(minus(group, a), b) == minus(minus(group, b), a)
}

pub proof fn size_counts_members(group: Group) {
  claim size(group)
    == range_list(0, max_members).sum(member => if has(group, member) { 1 } else { 0 })
}

expect plus(plus(nobody, 0), 7) == 0b1000_0001
expect minus(everyone, 7) == 0b0111_1111
expect has(0b100, 2) and not has(0b100, 1)
expect size(nobody) == 0 and size(everyone) == max_members
expect union(0b011, 0b110) == 0b111
expect includes(0b101, 0b100) and not includes(0b101, 0b110)
