// Numbers for the other tests to use. The library's big integers are their reference.
import big
import ./natural { Natural }

// Carries and borrows go wrong at the edges, which random words seldom hit.
pub type Limb = zero | one | half | below_half | full | below_full | word(u64)

pub fn from_limbs(limbs: [Limb]) -> Natural {
  Natural.from_limbs(limbs.map(limb => match limb {
    :zero => u64(0)
    :one => 1
    :half => u64(1) << 63
    :below_half => (u64(1) << 63) - 1
    :full => u64.max_value()
    :below_full => u64.max_value() - 1
    :word(word) => word *% 0x9e37_79b9_7f4a_7c15
  }))
}

pub fn reference(number: Natural) -> big.Nat { big.Nat.from_limbs(number.limbs) }

pub fn number(digits: Str) -> Natural { Natural.parse(digits) else panic("not a number") }
