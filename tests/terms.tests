// Builds formulas from their parts, and expects each to come through as it is.

import ../alphabets
import ../plainly { Alphabet }
import ./helpers { cleaned, decorated }

const leads: List<Text> = ["y = ", "y=", "1 − ", "z/", "z-", "y ∩ ", "√", "∫₀¹ ", "∑ᵢ₌₁ⁿ", "∬ₛ "]
const coefficients: List<Text> = ["", "2", "2.5", "0,5", "1234.5", "1,000,000.5"]
const factors: List<Text> = ["", "r²", "m₁", "e⁻ˣ", "aᵢⱼ²", "r(a + b)²", "a²b³"]
const styles: List<Alphabet> = [alphabets.italic, alphabets.bold, alphabets.fullwidth]

// Each of them ends in a term whose last letters are `letters`.
fn formulas_ending_in(letters: Str) -> List<Text> {
  leads.flat_map(lead => {
    coefficients.flat_map(number => factors.map(factor => lead + number + factor + letters))
  })
}

test "a formula of short terms is kept, whatever they're made of" {
  style = styles[each(0..styles.size)]
  for formula in formulas_ending_in(each("x", "xy")) {
    // With its styled digit, 2xy is as long as a word that's cleaned beside a / or a -.
    if style != alphabets.italic and formula.ends_with("xy") and formula.starts_with("z") {
      continue
    }

    source = decorated(formula, style)
    expect cleaned(source) == source
  }
}

test "a term's last letter is kept, even if decoration goes on from it" {
  style = styles[each(0..styles.size)]
  for formula in formulas_ending_in("x") {
    source = decorated(formula, style)
    expect cleaned("{source} {decorated("grows", style)}") == "{source} grows"
  }
}

const integrands: List<Text> = ["", "x", "xy", "x²", "f(x)", "2.5x", "x y", "(x + 1)", "1/x", "eˣ"]

test "an integral is kept, whatever its sign, its integrand and its variables" {
  style = styles[each(0..styles.size)]
  for sign in "∫∬∭∮∯∰∱∲∳⨋⨌⨍⨑⨜⌠".chars {
    for limits in ["", "₀¹"] {
      for integrand in integrands {
        for tail in ["dx", "dV", "dx dy", "dr dt dz"] {
          source = decorated("{sign}{limits} {integrand} {tail}", style)
          expect cleaned(source) == source
          expect cleaned("{source} {decorated("is easy", style)}") == "{source} is easy"
        }
      }
    }
  }
}
