part of rhythm

// A group is marks and gaps by turns, and ends with a pause or the rest.
proof fn roles_in_group(groups: Groups, index: Int) {
  require 0 <= index < groups.size

  spec first = 2 * groups[..index].sum()
  spec last = first + 2 * groups[index] - 1
  claim every phase in first..last {
    role_at(groups, phase) == if phase % 2 == 0 { Role.mark } else { :gap }
  }

  claim role_at(groups, last) == if index + 1 < groups.size { Role.pause } else { :rest }
}

pub proof fn picked_marks(phases: [Int], roles: [Role], count: Int) {
  require 0 <= count <= phases.size, phases.size == roles.size, is_role_pattern(roles)
  claim picks(phases, roles, :mark, count).sum() == mark_time(phases[..count])

  if count > 0 { picked_marks(phases, roles, count - 1) }
}

pub proof fn roles_of_one_group(groups: Groups) {
  require groups.size == 1

  spec roles = roles_of(groups)
  claim roles.size == 2 * groups[0] and every index, role in roles {
    role == if index % 2 == 0 { Role.mark } else if index == roles.size - 1 { :rest } else { :gap }
  }
}
