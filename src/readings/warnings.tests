// The readings that README.md warns of, where his rules don't give what the student probably meant.
import /src/helpers { heard }
import ./meanings { reading }

test "but means and" {
  expect reading(:pet, "any animal but a human") == "is an animal and is human"
}

test "a denial stops at and" {
  expect reading(:chair, "a seat without arms and wheels")
    == "can be sat on and has no arms and has wheels"
}

test "unless runs past a full stop" {
  expect reading(:sandwich, "bread unless sweet. It is edible.")
    == "has bread, unless it is sweet and is edible"
}

test "an exclamation mark or a minus denies nothing" {
  expect reading(:sandwich, each("bread !sweet", "bread -sweet")) == "has bread and is sweet"
}

test "any or kept ends a plain list" {
  expect reading(:sandwich, "bread with no meat or any cheese")
    == "has bread and (has no meat or has cheese)"
  expect reading(:pet, "not caged or kept for food") == "is not confined or is kept for food"
}

test "neither or containing starts no plain list" {
  expect reading(:chair, "neither arms or wheels") == "has no arms or has wheels"
  expect reading(:sandwich, "bread containing meat or cheese")
    == "(has bread and has meat) or has cheese"
}

test "a person after is or or is the thing itself" {
  expect reading(:pet, "an animal with an owner that is a person")
    == "is an animal and has an owner and is human"
  expect reading(:pet, "loved by a person or a human") == "is loved or is human"
}

test "a verdict and a feature in brackets are a definition" {
  expect heard(:chair, "It isn't (alive)") == :statement(:definition(:negated(:has(:living))))
}
