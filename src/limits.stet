// The limits that a folder remembers from one run to the next.
import ./group { MinPeople }
import ./planner { Policy }

pub const defaults = Policy { min_people: 5, deadline: 1m, max_waiting: 10_000 }

// What a command line or a folder says. Either may leave any of them out.
pub data Limits {
  min_people: MinPeople? = none,
  deadline: Duration? = none,
  max_waiting: Size? = none,
}

// Fewer reports could wait than it takes to make a crowd.
pub data NoRoom {}

pub fn Limits.policy(self, remembered: Limits = Limits {}) -> Policy {
  claim if succeeds {
    @agree_with(result) and result.max_waiting >= result.min_people
  }

  policy = Policy {
    min_people: @min_people else remembered.min_people else defaults.min_people,
    deadline: @deadline else remembered.deadline else defaults.deadline,
    max_waiting: @max_waiting else remembered.max_waiting else defaults.max_waiting,
  }

  if policy.max_waiting < policy.min_people { fail NoRoom {} }
  policy
}

// The policy has each limit that isn't left out.
pub spec fn Limits.agree_with(self, policy: Policy) -> Bool {
  (@min_people is none or @min_people == policy.min_people)
    and (@deadline is none or @deadline == policy.deadline)
    and (@max_waiting is none or @max_waiting == policy.max_waiting)
}
