// Each account is a volunteer's or a librarian's. An export that takes `Staff` in place of `User`
// refuses anyone but a librarian.

pub type Role = volunteer | librarian

// An account's role is saved as this rank. The gap leaves room for a role in between.
pub table Role.rank(self) -> Int {
  :volunteer => 0
  :librarian => 5
}

pub fn is_librarian(rank: Int) -> Bool { rank >= Role.librarian.rank() }

claim every role: Role { is_librarian(role.rank()) == (role is :librarian) }
