import ./cabinets
import ./helpers { defined, named }

fn raised(line: Str, rulings: [(Text, Bool)] = []) -> Text? {
  position = Position { definition: defined(line), rulings: Map.of_pairs(rulings) }
  position.most_embarrassing(cabinets.of(:sandwich))?.name
}

test "he finds the worst thing that's admitted or excluded" {
  expect raised("two pieces and filling") == "a flower pressed in a dictionary"
  expect raised("bun") == "a ham sandwich"
}

test "a ruling overrides his view, and a tie goes to the first in the cabinet" {
  expect raised("bread") == "a wallet between two slices of rye"
  expect raised("bread", [("a wallet between two slices of rye", true)]) == "a sliced loaf"
}

test "the mildest contradiction beats the wildest counterexample" {
  expect raised("filling", [("an open sandwich", true)]) == "an open sandwich"
}

test "he has nothing when the cabinet fits, or is empty" {
  position = Position { definition: defined("bread") }
  expect position.most_embarrassing([named("a ham sandwich"), named("an apple")]) is none
  expect position.most_embarrassing([]) is none
}

fn cited_against_taco(rulings: [(Text, Bool)]) -> Text? {
  position = Position { definition: defined("bread"), rulings: Map.of_pairs(rulings) }
  position.precedent(cabinets.of(:sandwich), named("a taco"))?.example.name
}

test "a precedent is the closest ruling that goes the other way" {
  expect cited_against_taco([("a steamed pork bun", false), ("a hot dog", false)]) == "a hot dog"
  expect cited_against_taco([("a hot dog", true)]) is none
  expect cited_against_taco([("a mattress", false)]) is none
  expect cited_against_taco([]) is none
}
