import ../examples { Example, no, yes }

pub const cabinet: List<Example> = [
  yes(
    9,
    "a family spaniel",
    [:animal, :alive, :owned, :at_home, :named, :fed, :loved, :tame, :furry, :company],
    "He has never examined his life, and finds it well worth living.",
  ),
  yes(
    8,
    "a goldfish",
    [:animal, :alive, :owned, :at_home, :named, :fed, :loved, :tame, :caged, :company],
    "Heraclitus. He swims in the same water a good deal more than twice.",
  ),
  yes(
    8,
    "a rabbit in a hutch",
    [:animal, :alive, :owned, :named, :fed, :loved, :tame, :furry, :caged, :company],
    "Gavagai lives in the garden, with all of his parts undetached.",
  ),
  yes(
    7,
    "a hamster that nobody likes",
    [:animal, :alive, :owned, :at_home, :named, :fed, :tame, :furry, :caged, :company],
    "The children lost interest in March. One must imagine him happy, on his wheel.",
  ),
  yes(
    7,
    "a new kitten",
    [:animal, :alive, :owned, :at_home, :fed, :loved, :tame, :furry, :company],
    "She came on Tuesday, and the family cannot agree on a name.",
  ),
  yes(
    5,
    "a teenager's tarantula",
    [:animal, :alive, :owned, :at_home, :named, :fed, :loved, :furry, :caged, :company],
    "Susan is adored, and would eat him if the sizes were reversed.",
  ),
  yes(
    4,
    "a child's stick insect",
    [:animal, :alive, :owned, :at_home, :fed, :caged, :company],
    "It is somewhere in this jar. Its being does not consist in being perceived.",
  ),
  yes(
    2,
    "a pub cat",
    [:animal, :alive, :owned, :at_home, :named, :fed, :loved, :tame, :furry, :company, :job],
    "Keeps down the mice by day, and sleeps on the landlady by night.",
  ),
  no(9, "a wolf", [:animal, :alive, :furry], "Please keep your hands inside the argument."),
  no(
    9,
    "a baby",
    [:animal, :alive, :human, :at_home, :named, :fed, :loved],
    "Fed, cuddled and not yet house-trained.",
  ),
  no(
    8,
    "a mouse behind the stove",
    [:animal, :alive, :at_home, :furry],
    "It shares your home and your cheese, and was offered neither.",
  ),
  no(
    8,
    "a husband",
    [:animal, :alive, :human, :at_home, :named, :fed, :loved, :tame, :company],
    "Comes when called, and is allowed on the furniture.",
  ),
  no(
    8,
    "a teddy bear",
    [:owned, :at_home, :named, :loved, :furry, :company],
    "One eye, no opinions. An ideal colleague.",
  ),
  no(
    8,
    "a head louse",
    [:animal, :alive, :at_home],
    "It goes everywhere with you, and is never far from your thoughts.",
  ),
  no(
    7,
    "a dairy cow",
    [:animal, :alive, :owned, :named, :fed, :tame, :furry, :caged, :for_food],
    "Buttercup is outstanding in her field, which is more than I can say.",
  ),
  no(
    7,
    "a lobster in the kitchen",
    [:animal, :alive, :owned, :at_home, :caged, :for_food],
    "It is staying with us until about seven o'clock.",
  ),
  no(
    7,
    "a sourdough starter",
    [:alive, :owned, :at_home, :named, :fed, :loved, :caged, :for_food],
    "Gerald is fed twice a day, and has a sitter for the holidays.",
  ),
  no(
    7,
    "a zoo tiger",
    [:animal, :alive, :owned, :named, :fed, :loved, :furry, :caged],
    "Burning bright, from ten until five, except on Mondays.",
  ),
  no(
    6,
    "a fern",
    [:alive, :owned, :at_home, :named, :fed, :loved, :company],
    "My aunt calls it Bertrand, and tells it everything.",
  ),
  no(
    6,
    "a stuffed parrot",
    [:animal, :owned, :at_home, :named, :loved, :caged, :company],
    "The shop maintains that it is resting.",
  ),
  no(
    6,
    "a hive of bees",
    [:animal, :alive, :owned, :job, :for_food],
    "Forty thousand of them. Think of the collars.",
  ),
  no(
    5,
    "a robin at the bird table",
    [:animal, :alive, :named, :fed, :loved],
    "You think of him as yours. So do four of the neighbors.",
  ),
  no(
    5,
    "a police horse",
    [:animal, :alive, :owned, :named, :fed, :loved, :tame, :furry, :caged, :job],
    "He has a number, a uniform and a better pension than mine.",
  ),
  no(
    5,
    "a laboratory rat",
    [:animal, :alive, :owned, :fed, :tame, :furry, :caged, :job],
    "It has contributed to eleven papers, and is credited on none.",
  ),
  no(
    3,
    "a pet rock",
    [:owned, :at_home, :named, :loved, :company],
    "A million were sold in 1975. It is very good at Stay.",
  ),
  no(
    2,
    "a Tamagotchi",
    [:owned, :at_home, :named, :fed, :loved, :company],
    "It beeps when it is hungry. Whether it is hungry is next term's question.",
  ),
  no(
    1,
    "a guide dog",
    [:animal, :alive, :owned, :at_home, :named, :fed, :loved, :tame, :furry, :job],
    "Her harness says that she is working, and I take her at her word.",
  ),
]
