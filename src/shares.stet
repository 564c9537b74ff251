// Divides the numbers from 1 to a count among test machines.
import big { Nat }

// A machine's number, or how many machines there are.
pub type Machine = Int where it >= 1

// The numbers from `first` to `last`. There are none if `last` is below `first`.
pub data Share { first: Nat, last: Nat }

pub fn Share.has(self, number: Nat) -> Bool {
  claim result == (@first.value() <= number.value() <= @last.value())

  @first.compare(number) <= 0 and number.compare(@last) <= 0
}

pub fn share(count: Nat, machine: Machine, machines: Machine) -> Share {
  require machine <= machines
  claim never panics except ["deep recursion"]
  claim terminates
  claim result.first.value() == boundary(count.value(), machine - 1, machines) + 1
  claim result.last.value() == boundary(count.value(), machine, machines)

  // The shares are even: each is less than one away from the average.
  spec size = result.last.value() - result.first.value() + 1
  claim (size - 1) * machines < count.value() < (size + 1) * machines

  before = covered(count, machine - 1, machines)
  Share { first: before.add(Nat.from_u64(1)), last: covered(count, machine, machines) }
}

// Returns a machine's run of the items, which are divided as their numbers would be.
pub fn share_of<T>(items: [T], machine: Machine, machines: Machine) -> [T] {
  require machine <= machines
  claim result == run_of(items, machine, machines)

  count = Nat.from_u64(u64(items.size))
  start = covered(count, machine - 1, machines).to_u64() else panic("it's at most the count")
  end = covered(count, machine, machines).to_u64() else panic("it's at most the count")
  items[Int(start)..Int(end)]
}

// Returns how many numbers the first few machines have between them.
fn covered(count: Nat, few: Int, machines: Machine) -> Nat {
  require few >= 0
  claim result.value() == boundary(count.value(), few, machines)

  scaled = count.mul(Nat.from_u64(u64(few)))
  division = scaled.div_rem(Nat.from_u64(u64(machines))) else panic("there's at least one machine")
  division.quotient
}

pub spec fn boundary(count: Int, few: Int, machines: Machine) -> Int { count * few / machines }

// Whether a number is in a machine's share, going by the two ends that `share` claims to return.
spec fn is_given(count: Int, machine: Int, machines: Machine, number: Int) -> Bool {
  1 <= machine <= machines
    and boundary(count, machine - 1, machines) < number <= boundary(count, machine, machines)
}

// Every number from 1 to the count goes to some machine.
pub proof fn no_number_is_missed(count: Nat, machines: Machine, number: Nat) {
  require 1 <= number.value() <= count.value()
  claim any machine in 1..=machines { is_given(count.value(), machine, machines, number.value()) }

  spec owner = (number.value() * machines - 1) / count.value() + 1
  prove is_given(count.value(), owner, machines, number.value())
}

// No number goes to two machines, and no machine is given a number that doesn't exist.
pub proof fn no_number_is_shared(
  count: Nat,
  machines: Machine,
  a: Machine,
  b: Machine,
  number: Nat,
) {
  require a <= machines, b <= machines
  require share(count, a, machines).has(number), share(count, b, machines).has(number)
  claim a == b
  claim 1 <= number.value() <= count.value()
}

pub spec fn run_of<T: Exact>(items: [T], machine: Int, machines: Machine) -> [T] {
  (start, end) =
    (boundary(items.size, machine - 1, machines), boundary(items.size, machine, machines))
  if 0 <= start <= end <= items.size { items[start..end] } else { [] }
}

// The machines' runs, one after another, are the whole list. So they have each of its items once.
pub proof fn runs_make_the_whole<T: Exact>(items: [T], machines: Machine) {
  claim range_list(1, machines + 1).flat_map(machine => run_of(items, machine, machines)) == items

  first_runs_begin_the_list(items, machines, machines)
}

proof fn first_runs_begin_the_list<T: Exact>(items: [T], few: Int, machines: Machine) {
  require 0 <= few <= machines

  spec end = boundary(items.size, few, machines)
  claim 0 <= end <= items.size
    and range_list(1, few + 1).flat_map(machine => run_of(items, machine, machines)) == items[..end]

  decreases few

  if few > 0 { first_runs_begin_the_list(items, few - 1, machines) }
}
