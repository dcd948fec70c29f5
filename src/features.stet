// The familiar features that examples have, and that definitions are made of.

// What an exam can be about. A case's name is the noun that has to be defined.
pub type Topic = sandwich

// `present` and `absent` both follow the word "it". A student names a feature by one of its
// `synonyms` or `opposites`, which are separated by slashes.
pub table Feature | topic: Topic | present: Str | absent: Str | synonyms: Str
    | opposites: Str = "" {
  edible     | :sandwich | "is edible"            | "is not edible"          | "edible/food/can be eaten" | "inedible"
  bread      | :sandwich | "has bread"            | "has no bread"           | "bread"                    | "breadless"
  bun        | :sandwich | "has a bun"            | "has no bun"             | "bun/buns/roll"
  flatbread  | :sandwich | "has flatbread"        | "has no flatbread"       | "flatbread/tortilla"
  filling    | :sandwich | "has a filling"        | "has no filling"         | "filling/fillings/filled"  | "empty"
  two_pieces | :sandwich | "has two outer pieces" | "lacks two outer pieces" | "two outer pieces/two pieces/two slices/between"
  folded     | :sandwich | "is folded"            | "is not folded"          | "folded/hinged/hinge"
  wrapped    | :sandwich | "is wrapped"           | "is not wrapped"         | "wrapped/sealed/enclosed"
  open       | :sandwich | "is open-faced"        | "is not open-faced"      | "open/open faced/topping"  | "closed"
  stacked    | :sandwich | "has many layers"      | "lacks many layers"      | "many layers/layers/layered/stacked"
  handheld   | :sandwich | "is handheld"          | "is not handheld"        | "handheld/hand held/portable"
  hot        | :sandwich | "is hot"               | "is not hot"             | "hot/warm"                 | "cold"
  sweet      | :sandwich | "is sweet"             | "is not sweet"           | "sweet"                    | "savory/savoury"
  meat       | :sandwich | "has meat"             | "has no meat"            | "meat"                     | "vegetarian"
  cheese     | :sandwich | "has cheese"           | "has no cheese"          | "cheese"
}

pub fn Topic.features(self) -> List<Feature> {
  Feature.all.filter(feature => feature.topic == self)
}

pub fn Feature.phrase(self, is_present: Bool) -> Str {
  if is_present { @present } else { @absent }
}
