import ../examples { Example, no, yes }

pub const cabinet: List<Example> = [
  yes(
    9,
    "a kitchen chair",
    [:sittable, :for_sitting, :seats_one, :legs, :four_legs, :back, :furniture, :movable, :wooden],
    "You are sitting on it. Do let me know if it ceases to exist.",
  ),
  yes(
    8,
    "an armchair",
    [
      :sittable,
      :for_sitting,
      :seats_one,
      :legs,
      :four_legs,
      :back,
      :arms,
      :furniture,
      :movable,
      :padded,
    ],
    "The whole of my research has been conducted in it.",
  ),
  yes(
    8,
    "an office chair",
    [:sittable, :for_sitting, :seats_one, :back, :arms, :furniture, :movable, :padded, :wheels],
    "It stands on a stalk, and goes round in circles like a committee.",
  ),
  yes(
    7,
    "a Bauhaus cantilever chair",
    [:sittable, :for_sitting, :seats_one, :back, :furniture, :movable],
    "One bent steel tube. Legs were felt to be bourgeois.",
  ),
  yes(
    7,
    "a three-legged chair",
    [:sittable, :for_sitting, :seats_one, :legs, :back, :furniture, :movable, :wooden],
    "Danish, and a great deal dearer than the kind with four.",
  ),
  yes(
    6,
    "a barber's chair",
    [:sittable, :for_sitting, :seats_one, :back, :arms, :furniture, :padded],
    "Bolted to the floor, for all those who do not shave themselves.",
  ),
  yes(
    5,
    "a chair in a museum",
    [
      :for_sitting,
      :seats_one,
      :legs,
      :four_legs,
      :back,
      :arms,
      :furniture,
      :movable,
      :padded,
      :wooden,
    ],
    "Louis XV sat in it. The woodworm have seen to it that nobody else will.",
  ),
  yes(
    4,
    "a stone throne",
    [:sittable, :for_sitting, :seats_one, :back, :arms, :furniture],
    "Cold, hard and immovable, as was the occupant.",
  ),
  yes(
    3,
    "a wheelchair",
    [:sittable, :for_sitting, :seats_one, :back, :arms, :movable, :padded, :wheels],
    "It has been up more mountains than I have.",
  ),
  no(
    9,
    "a horse",
    [:sittable, :seats_one, :legs, :four_legs, :back, :movable, :living],
    "Four legs, a back, and room for one. Getting it into the cabinet was the hard part.",
  ),
  no(
    9,
    "a grandfather",
    [:sittable, :legs, :back, :arms, :movable, :padded, :living],
    "Arms, legs, a back, and a lap that takes two small children.",
  ),
  no(
    9,
    "a dining table",
    [:sittable, :legs, :four_legs, :furniture, :movable, :wooden],
    "Philosophers usually doubt that it exists. Today I ask rather less.",
  ),
  no(8, "a boulder", [:sittable], "Dr Johnson kicked it, and then had to sit down."),
  no(
    8,
    "a bicycle",
    [:sittable, :for_sitting, :seats_one, :movable, :wheels],
    "One sits on it, and is shortly somewhere else.",
  ),
  no(
    8,
    "a single bed",
    [:sittable, :seats_one, :legs, :four_legs, :furniture, :movable, :padded, :wooden],
    "Descartes did his best work in one, and died of getting up early.",
  ),
  no(
    8,
    "a wardrobe",
    [:furniture, :movable, :wooden],
    "I have looked inside. There are only coats.",
  ),
  no(
    7,
    "a toilet",
    [:sittable, :for_sitting, :seats_one, :back],
    "A seat of much reflection, but would you offer it to a guest at dinner?",
  ),
  no(
    7,
    "a saddle",
    [:sittable, :for_sitting, :seats_one, :movable, :padded],
    "Fine leather. The horse is filed separately.",
  ),
  no(
    7,
    "a rocking horse",
    [:sittable, :for_sitting, :seats_one, :legs, :four_legs, :back, :movable, :wooden],
    "Much vigorous motion and no progress. It reminds me of metaphysics.",
  ),
  no(
    6,
    "a tree stump",
    [:sittable, :seats_one, :wooden],
    "The tree fell in a forest. Nobody heard a thing.",
  ),
  no(
    6,
    "a park bench",
    [:sittable, :for_sitting, :legs, :four_legs, :back, :arms, :furniture, :wooden],
    "Seats three, or one if he is talking about Hegel.",
  ),
  no(
    6,
    "a swing",
    [:sittable, :for_sitting, :seats_one, :wooden],
    "A plank on two ropes, with no settled position.",
  ),
  no(
    5,
    "a sofa",
    [:sittable, :for_sitting, :legs, :four_legs, :back, :arms, :furniture, :movable, :padded],
    "Three cushions wide, with a small fortune down the back.",
  ),
  no(
    4,
    "a bar stool",
    [:sittable, :for_sitting, :seats_one, :legs, :four_legs, :furniture, :movable, :wooden],
    "Lean back on it, and you will grasp the issue at once.",
  ),
  no(
    3,
    "a driver's seat",
    [:sittable, :for_sitting, :seats_one, :back, :padded],
    "It reclines, it warms itself, and it comes with a car attached.",
  ),
  no(
    2,
    "a beanbag",
    [:sittable, :for_sitting, :seats_one, :furniture, :movable, :padded],
    "Matter without form. Aristotle said that it could not be done.",
  ),
  no(
    1,
    "a dollhouse chair",
    [:legs, :four_legs, :back, :movable, :wooden],
    "One inch high. I say that it is a model of a chair, as the doll is of a person.",
  ),
]
