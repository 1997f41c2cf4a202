// Gives the attendants who join a buyer staff codes that don't clash with its own.
import ./fields { StaffCode, max_staff_code }

spec fn is_free(code: Int, taken: Set<StaffCode>, arriving: [StaffCode]) -> Bool {
  1 <= code <= max_staff_code and not taken.has(code) and not arriving.has(code)
}

// Returns how many of the codes below `end` neither the buyer nor an arriving attendant has.
spec fn free_below(end: Int, taken: Set<StaffCode>, arriving: [StaffCode]) -> Int {
  range_list(1, end).count(code => is_free(code, taken, arriving))
}

spec fn clashes(taken: Set<StaffCode>, arriving: [StaffCode]) -> Int {
  arriving.count(code => taken.has(code))
}

// Returns a code for each arriving one, or none if the codes have run out. A code that clashes is
// replaced by the lowest that neither the buyer nor an arriving attendant has.
pub fn renumber(taken: Set<StaffCode>, arriving: [StaffCode]) -> List<StaffCode>? {
  claim if result is some(codes) {
    codes.size == arriving.size and every at, code in codes {
      not taken.has(code) and (code == arriving[at] or taken.has(arriving[at]))
    }
  }

  // Two attendants end up with one code only if they came with one.
  claim if result is some(codes) {
    every i in 0..codes.size, j in 0..i { codes[i] != codes[j] or arriving[i] == arriving[j] }
  }

  // The first clash gets the lowest free code, the second gets the next, and so on.
  claim if result is some(codes) {
    every at, code in codes {
      if taken.has(arriving[at]) {
        is_free(code, taken, arriving)
          and free_below(code, taken, arriving) == clashes(taken, arriving[..at])
      }
    }
  }

  // It refuses only if there are more clashes than free codes.
  claim (result is none)
    == (clashes(taken, arriving) > free_below(max_staff_code + 1, taken, arriving))

  reserved = Set.of(arriving)
  var codes = List<StaffCode>(), candidate = 1
  for at, code in arriving {
    invariant 1 <= candidate <= max_staff_code + 1
    invariant free_below(candidate, taken, arriving) == clashes(taken, arriving[..at])
    invariant every i in 0..at {
      not taken.has(codes[i])
        and if taken.has(arriving[i]) {
          codes[i] < candidate
            and not reserved.has(codes[i])
            and free_below(codes[i], taken, arriving) == clashes(taken, arriving[..i])
        } else {
          codes[i] == arriving[i]
        }
    }

    if taken.has(code) {
      free = try first_free(candidate, taken, reserved)
      codes.push(free)
      candidate = free + 1
    } else {
      codes.push(code)
    }
  }

  codes
}

fn first_free(from: Int, taken: Set<StaffCode>, reserved: Set<StaffCode>) -> StaffCode? {
  require from >= 1
  claim if result is some(code) {
    code >= from and not taken.has(code) and not reserved.has(code)
  }

  // It passes over no free code.
  claim every code in from..(result else max_staff_code + 1) {
    taken.has(code) or reserved.has(code)
  }

  for code in from..=max_staff_code {
    if not taken.has(code) and not reserved.has(code) { return code }
  }

  none
}

// No sale is refused for want of codes if there's one for each attendant that the buyer would have.
pub proof fn has_room(taken: Set<StaffCode>, arriving: [StaffCode]) {
  require taken.size + arriving.size <= max_staff_code
  claim renumber(taken, arriving) is not none

  codes = range_list(1, max_staff_code + 1)
  kept = arriving.filter(code => not taken.has(code))
  used = codes.filter(code => not is_free(code, taken, arriving))
  pigeonhole(used, code => code, taken.keys().map(code => Int(code)) + kept.map(code => Int(code)))
}
