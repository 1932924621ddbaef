// Each account has one role, which is saved as its rank (`user.role`). An export that takes `Staff`
// in place of `User` refuses anyone whose rank is below a moderator's.

pub type Role = member | moderator | admin

// The gap is for roles that you add later, since a saved rank can't change its meaning.
pub table Role.rank(self) -> Int {
  :member    => 0
  :moderator => 1
  :admin     => 5
}

// The lowest role that can invite someone to this one.
pub table Role.invited_by(self) -> Role {
  :member              => :moderator
  :moderator or :admin => :admin
}

pub fn with_rank(rank: Int) -> Role {
  Role.all.filter(role => role.rank() <= rank).max_by(role => role.rank()) else :member
}

pub fn can_moderate(rank: Int) -> Bool { rank >= Role.moderator.rank() }

// The rules and the code both call that, so only this would notice a mistake in it.
claim every role: Role { can_moderate(role.rank()) == (role != :member) }
