// Gives the attendants who join a buyer staff codes that don't clash with its own.
import ./fields { StaffCode, max_staff_code }

// Returns a code for each arriving one, or none if the codes have run out. A code that clashes is
// replaced by the lowest that neither the buyer nor an arriving attendant has.
pub fn renumber(taken: Set<StaffCode>, arriving: [StaffCode]) -> List<StaffCode>? {
  claim if result is some(codes) {
    codes.size == arriving.size and every at, code in codes {
      not taken.has(code) and (code == arriving[at] or taken.has(arriving[at]))
    }
  }

  // Two attendants end up with one code only if they came with one.
  claim if result is some(codes) {
    every i in 0..codes.size, j in 0..i { codes[i] != codes[j] or arriving[i] == arriving[j] }
  }

  reserved = Set.of(arriving)
  var codes = List<StaffCode>(), candidate = 1
  for at, code in arriving {
    invariant every i in 0..at {
      not taken.has(codes[i])
        and if taken.has(arriving[i]) {
          codes[i] < candidate and not reserved.has(codes[i])
        } else {
          codes[i] == arriving[i]
        }
    }

    if taken.has(code) {
      free = try first_free(candidate, taken, reserved)
      codes.push(free)
      candidate = free + 1
    } else {
      codes.push(code)
    }
  }

  codes
}

fn first_free(from: Int, taken: Set<StaffCode>, reserved: Set<StaffCode>) -> StaffCode? {
  require from >= 1
  claim if result is some(code) {
    code >= from and not taken.has(code) and not reserved.has(code)
  }

  for code in from..=max_staff_code {
    if not taken.has(code) and not reserved.has(code) { return code }
  }

  none
}
