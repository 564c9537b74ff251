fn ranges(count: u64, machines: Machine) -> Text {
  var parts = List<Text>()
  for machine in 1..=machines {
    found = share(Nat.from_u64(count), machine, machines)
    parts.push("{found.first}-{found.last}")
  }

  parts.join(" ")
}

test ranges {
  10, 1 => "1-10"
  10, 3 => "1-3 4-6 7-10"
  3, 3  => "1-1 2-2 3-3"
  2, 4  => "1-0 1-1 2-1 2-2"
}

test "every number is in one share, and sizes differ by at most one" {
  for count in 1..=20 {
    for machines in 1..=24 {
      all = List.filled_by(machines, at => share(Nat.from_u64(u64(count)), at + 1, machines))
      numbers = List.filled_by(count + 2, number => Nat.from_u64(u64(number)))
      for at, number in numbers {
        expect all.count(each => each.has(number)) == if 1 <= at <= count { 1 } else { 0 }
      }

      for each in all {
        expect count / machines <= numbers.count(number => each.has(number)) <= count / machines + 1
      }
    }
  }
}

test "the last of the most machines ends at a huge count" {
  count = Nat.from_u64(3).pow(500)
  expect share(count, Int.max_value(), Int.max_value()).last == count
}

test "a list's items are divided as their numbers are" (count: u8) {
  machines = each(1, 2, 7, 300)
  numbers = List.filled_by(count, at => Nat.from_u64(u64(at + 1)))
  for machine in 1..=machines {
    expected = share(Nat.from_u64(count), machine, machines)
    expect share_of(numbers, machine, machines) == numbers.filter(number => expected.has(number))
  }
}
