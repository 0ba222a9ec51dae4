type Step = fill(u8) | restart(u8) | renew

test "an address finds the word that has it, as in a list of each word's address" (
  steps: List<Step>,
  start_near: u8,
) {
  var addresses = Addresses.new(Range { start: 1, end: 1 << 20 })
  var plain = List<Address>(), given = List<Address>(), next = 1
  for step in steps.first_items(200) {
    match step {
      :fill(count) => {
        for _ in 0..1 + count % 4 {
          plain.push(next)
          given.extend([next, next + 1])
          next += 1
        }
      }
      :restart(dropped) => {
        plain.truncate(max(plain.size - Int(dropped % 3), 0))
        addresses.restart(plain.size, next)
      }
      :renew => {
        next = addresses.range.end + 5
        addresses.renew(Range { start: next, end: next + (1 << 20) }, plain.size)
      }
    }
  }

  given.push(no_address)
  for address in given {
    var near = Int(start_near)
    run = addresses.find_run(address, plain.size, edit near)
    expect (run is none) == (plain.find(address) is none)
    if run is some(Run { start, first, size }) {
      expect start <= address < start + size
      expect plain[first..first + size] == List.filled_by(size, at => start + at)
    }

    expect addresses.find(address, plain.size) == plain.find(address)
  }

  for address in plain {
    expect addresses.range.has(address) or addresses.earlier_ranges.any(range => range.has(address))
  }
}
