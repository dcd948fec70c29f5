// The familiar features that examples have, and that definitions are made of.

// What an exam can be about. A case's name is the noun that has to be defined.
pub type Topic = sandwich | chair | pet

// `present` and `absent` both follow the word "it". A student names a feature by one of its
// `synonyms` or `opposites`, which are separated by slashes.
pub table Feature | topic: Topic | present: Str | absent: Str | synonyms: Str
    | opposites: Str = "" {
  edible      | :sandwich | "is edible"            | "is not edible"           | "edible/food/can be eaten"  | "inedible"
  bread       | :sandwich | "has bread"            | "has no bread"            | "bread"                     | "breadless"
  bun         | :sandwich | "has a bun"            | "has no bun"              | "bun/buns/roll"
  flatbread   | :sandwich | "has flatbread"        | "has no flatbread"        | "flatbread/tortilla"
  filling     | :sandwich | "has a filling"        | "has no filling"          | "filling/fillings/filled"   | "empty"
  two_pieces  | :sandwich | "has two outer pieces" | "lacks two outer pieces"  | "two outer pieces/two pieces/two slices/between"
  folded      | :sandwich | "is folded"            | "is not folded"           | "folded/hinged/hinge"
  wrapped     | :sandwich | "is wrapped"           | "is not wrapped"          | "wrapped/sealed/enclosed"
  open        | :sandwich | "is open-faced"        | "is not open-faced"       | "open/open faced/topping"   | "closed"
  stacked     | :sandwich | "has many layers"      | "lacks many layers"       | "many layers/layers/layered/stacked"
  handheld    | :sandwich | "is handheld"          | "is not handheld"         | "handheld/hand held/portable"
  hot         | :sandwich | "is hot"               | "is not hot"              | "hot/warm"                  | "cold"
  sweet       | :sandwich | "is sweet"             | "is not sweet"            | "sweet"                     | "savory/savoury"
  meat        | :sandwich | "has meat"             | "has no meat"             | "meat"                      | "vegetarian"
  cheese      | :sandwich | "has cheese"           | "has no cheese"           | "cheese"

  sittable    | :chair    | "can be sat on"        | "cannot be sat on"        | "sat on/sit on/sittable/seat"
  for_sitting | :chair    | "is made for sitting"  | "is not made for sitting" | "for sitting/designed for sitting/made to sit on/made to be sat on"
  seats_one   | :chair    | "is for one person"    | "is not for one person"   | "for one/for one person/one person/seats one"
  legs        | :chair    | "has legs"             | "has no legs"             | "legs"                      | "legless"
  four_legs   | :chair    | "has four legs"        | "lacks four legs"         | "four legs/4 legs/four legged"
  back        | :chair    | "has a back"           | "has no back"             | "back/backrest"             | "backless"
  arms        | :chair    | "has arms"             | "has no arms"             | "arms/armrests"             | "armless"
  furniture   | :chair    | "is furniture"         | "is not furniture"        | "furniture/piece of furniture"
  movable     | :chair    | "is movable"           | "is not movable"          | "movable/moveable/portable" | "fixed"
  padded      | :chair    | "is padded"            | "is not padded"           | "padded/soft/upholstered"   | "hard"
  wooden      | :chair    | "is wooden"            | "is not wooden"           | "wooden/wood"
  wheels      | :chair    | "has wheels"           | "has no wheels"           | "wheels/wheeled"
  living      | :chair    | "is alive"             | "is not alive"            | "alive/living"              | "inanimate"

  animal      | :pet      | "is an animal"         | "is not an animal"        | "animal/creature"
  alive       | :pet      | "is alive"             | "is not alive"            | "alive/living"              | "inanimate"
  human       | :pet      | "is human"             | "is not human"            | "human/person"              | "nonhuman/non human"
  owned       | :pet      | "has an owner"         | "has no owner"            | "owner/owned/own/kept by a person/kept by a human"
  at_home     | :pet      | "is in the house"      | "is not in the house"     | "house/home/at home/indoors"
  named       | :pet      | "has a name"           | "has no name"             | "name/named"                | "nameless"
  fed         | :pet      | "is fed"               | "is not fed"              | "fed/feed"
  loved       | :pet      | "is loved"             | "is not loved"            | "loved/love"                | "unloved"
  tame        | :pet      | "is tame"              | "is not tame"             | "tame/domesticated"         | "wild"
  furry       | :pet      | "is furry"             | "is not furry"            | "furry/fur"
  caged       | :pet      | "is confined"          | "is not confined"         | "confined/caged/cage"
  company     | :pet      | "is kept for company"  | "is not kept for company" | "for company/company/companion"
  job         | :pet      | "has a job"            | "has no job"              | "job/works/working"
  for_food    | :pet      | "is kept for food"     | "is not kept for food"    | "for food/food/livestock"
}

pub fn Topic.features(self) -> List<Feature> {
  Feature.all.filter(feature => feature.topic == self)
}

pub fn Feature.phrase(self, is_present: Bool) -> Str {
  if is_present { @present } else { @absent }
}

// A name that starts with "can", as "can be eaten" does. It doesn't make its feature optional.
pub data Ability { feature: Feature, after_can: List<Text> }

pub const abilities: List<Ability> = Feature.all.flat_map(feature => abilities_of(feature))

fn abilities_of(feature: Feature) -> List<Ability> {
  "{feature.present}/{feature.synonyms}".split('/').filter_map(name => {
    rest = try name.strip_prefix("can ")
    Ability { feature, after_can: rest.words().map(word => "{word}") }
  })
}
