// Divides the numbers from 1 to a count among test machines.
import big { Nat }

// A machine's number, or how many machines there are.
pub type Machine = Int where it >= 1

// The numbers from `first` to `last`. There are none if `last` is below `first`.
pub data Share { first: Nat, last: Nat }

pub fn Share.has(self, number: Nat) -> Bool {
  @first.compare(number) <= 0 and number.compare(@last) <= 0
}

pub fn share(count: Nat, machine: Machine, machines: Machine) -> Share {
  require machine <= machines

  before = covered(count, machine - 1, machines)
  Share { first: before.add(Nat.from_u64(1)), last: covered(count, machine, machines) }
}

// Returns how many numbers the first few machines have between them.
fn covered(count: Nat, few: Int, machines: Machine) -> Nat {
  require few >= 0

  scaled = count.mul(Nat.from_u64(u64(few)))
  division = scaled.div_rem(Nat.from_u64(u64(machines))) else panic("there's at least one machine")
  division.quotient
}
