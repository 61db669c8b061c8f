// Checks a verbose run from its printed text alone, with none of the program's arithmetic.
import big
import server/scenarios { run_command }
import ./main { with_tool }

// A relation as it was printed, with the exponent of each factor.
data Printed { root: big.Integer, exponents: Map<Int, Int> }

fn integer(digits: Str) -> big.Integer { big.Integer.parse_decimal(digits) else panic("no number") }

fn int(digits: Str) -> Int {
  digits.trim_chars(ascii_set("()")).to_int() else panic("no number")
}

// Reads "7: 41^2 = (-1) * 2^5".
fn read_relation(text: Str) -> Printed {
  words = text.words().list()
  var exponents = Map<Int, Int>()
  for at in 3..words.size by 2 {
    (base, exponent) = words[at].cut('^')
    exponents.get_or_insert(int(base), 0) += int(exponent else "1")
  }

  Printed { root: integer(words[1].trim_suffix("^2")), exponents }
}

// This can't be the tests' usual `product`, which is in the program's own arithmetic.
fn big_product(exponents: Map<Int, Int>) -> big.Integer {
  var total = big.Integer.from_int(1)
  for base, exponent in exponents { total = total.mul(big.Integer.from_int(base).pow(exponent)) }
  total
}

fn is_congruent(a: big.Integer, b: big.Integer, modulus: big.Integer) -> Bool {
  a.sub(b).div_rem_floor(modulus) is some(division) and division.remainder.is_zero()
}

test "every printed relation is true, and each dependency's exponents are even" with scenarios {
  digits = each("4295229443", "18446743979220271189", "853973422267569663238536474907")
  with_tool(() => {
    output = run_command("factor {digits} --verbose --search-digits 0 --seed {each(1, 2)}").stdout
    lines = output.lines().map(line => line.trim())
    relations = lines.filter_map(line => line.strip_prefix("relation ")).map(read_relation)
    for relation in relations {
      expect is_congruent(relation.root.pow(2), big_product(relation.exponents), integer(digits))
    }

    expect lines.any(line => line.starts_with("relations "))
    for at, line in lines {
      picked = (line.strip_prefix("relations ") else continue).words().map(int)
      expect picked.size > 0 and Set.of(picked).size == picked.size

      var sums = Map<Int, Int>(), roots = big.Integer.from_int(1)
      for relation in picked.map(number => relations[number - 1]) {
        roots = roots.mul(relation.root)
        for base, exponent in relation.exponents { sums.get_or_insert(base, 0) += exponent }
      }

      expect sums.all((_, sum) => sum % 2 == 0)
      x = integer(lines[at + 1].trim_prefix("x = "))
      y = integer(lines[at + 2].trim_prefix("y = "))
      expect is_congruent(x, roots, integer(digits))
      expect is_congruent(y.pow(2), big_product(sums), integer(digits))
    }
  })
}
