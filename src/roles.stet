// Each account has one role, which is saved as its rank (`user.role`). A higher rank doesn't
// include a lower one: `may` says what each role does.

// Whoever joins is `waiting` until an admin gives them a role.
pub type Role = waiting | shop | drafter | checker | admin

// The gap is for roles that are added later, since a saved rank can't change its meaning.
pub table Role.rank(self) -> Int {
  :waiting => 0
  :shop    => 1
  :drafter => 2
  :checker => 3
  :admin   => 9
}

pub table with_rank(rank: Int) -> Role {
  1    => :shop
  2    => :drafter
  3    => :checker
  9    => :admin
  else => :waiting
}

claim every role: Role { with_rank(role.rank()) == role }

pub type Action = see_issued | see_drafts | draft | issue | record | manage_people

// The first row that matches wins.
pub table may(role: Role, action: Action) -> Bool {
  :admin               | _           => true
  :waiting             | _           => false
  _                    | :see_issued => true
  :drafter or :checker | :see_drafts => true
  :drafter             | :draft      => true
  :checker             | :issue      => true
  :shop                | :record     => true
  _                    | _           => false
}

// The store's rules rely on `may`, so this says in other words who can change what.
claim every role: Role {
  may(role, :draft) == (role is :drafter | :admin)
    and may(role, :issue) == (role is :checker | :admin)
    and may(role, :record) == (role is :shop | :admin)
}

// Nobody but an admin can issue their own drafting.
claim every role: Role {
  role is :admin or not (may(role, :draft) and may(role, :issue))
}
