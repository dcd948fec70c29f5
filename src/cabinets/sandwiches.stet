import ../examples { Example, no, yes }

pub const cabinet: List<Example> = [
  yes(
    9,
    "a ham sandwich",
    [:edible, :bread, :filling, :two_pieces, :handheld, :meat],
    "Bread, ham, bread. It was to have been my lunch.",
  ),
  yes(
    8,
    "a grilled cheese",
    [:edible, :bread, :filling, :two_pieces, :handheld, :hot, :cheese],
    "Fried in butter, and the only known consolation of philosophy.",
  ),
  yes(
    8,
    "a jam sandwich",
    [:edible, :bread, :filling, :two_pieces, :handheld, :sweet],
    "I had it from a child of four, who identified it without difficulty.",
  ),
  yes(
    8,
    "a cucumber sandwich",
    [:edible, :bread, :filling, :two_pieces, :handheld],
    "Pale, damp and crustless, like the Dean.",
  ),
  yes(
    7,
    "a club sandwich",
    [:edible, :bread, :filling, :two_pieces, :stacked, :handheld, :meat],
    "Three floors of bread, with chicken and bacon for tenants.",
  ),
  yes(
    6,
    "a banh mi",
    [:edible, :bread, :bun, :filling, :folded, :handheld, :meat],
    "Cold pork and pickles, in a roll that is slit but never severed.",
  ),
  yes(
    5,
    "a meatball sub",
    [:edible, :bread, :bun, :filling, :folded, :handheld, :hot, :meat, :cheese],
    "One long hinged roll, and the ruin of many a shirt.",
  ),
  yes(
    4,
    "a croque madame",
    [:edible, :bread, :filling, :two_pieces, :hot, :meat, :cheese],
    "Ham and cheese between slices, under so much sauce that it takes a knife and fork.",
  ),
  yes(
    3,
    "a hamburger",
    [:edible, :bread, :bun, :filling, :two_pieces, :handheld, :hot, :meat],
    "Minced beef between the halves of a bun. I am told that it is popular.",
  ),
  yes(
    2,
    "a toast sandwich",
    [:edible, :bread, :filling, :two_pieces, :stacked, :handheld],
    "Cold toast between two slices of bread. Mrs Beeton prescribed it for invalids.",
  ),
  no(
    9,
    "a flower pressed in a dictionary",
    [:filling, :two_pieces, :stacked, :handheld],
    "One violet, held firmly between two covers, somewhere in the letter S.",
  ),
  no(9, "a mattress", [:filling, :wrapped], "Generously stuffed, and it serves two."),
  no(9, "a bowl of soup", [:edible, :hot], "Tomato. Please do not tilt the exhibit."),
  no(9, "an apple", [:edible, :handheld, :sweet], "Some hopeful candidate left it on my desk."),
  no(
    8,
    "a wallet between two slices of rye",
    [:bread, :filling, :two_pieces, :handheld],
    "I prepared it myself. The wallet is the Bursar's.",
  ),
  no(
    8,
    "a sliced loaf",
    [:edible, :bread, :two_pieces, :stacked],
    "Twenty slices, still in the bag, with nothing but each other for company.",
  ),
  no(
    8,
    "a stuffed turkey",
    [:edible, :bread, :filling, :wrapped, :hot, :meat],
    "Here the bread is on the inside, and the meat has it surrounded.",
  ),
  no(
    8,
    "a lasagna",
    [:edible, :filling, :two_pieces, :stacked, :hot, :meat, :cheese],
    "Pasta above, pasta below, and a great deal going on in the middle.",
  ),
  no(
    8,
    "a wedding cake",
    [:edible, :filling, :two_pieces, :stacked, :sweet],
    "Sponge, jam, sponge, and so on up to the happy couple.",
  ),
  no(8, "a Caesar salad", [:edible, :bread, :cheese], "I draw your attention to the croutons."),
  no(
    7,
    "a slice of pizza",
    [:edible, :bread, :flatbread, :open, :handheld, :hot, :cheese],
    "It keeps all that it has on the surface, like certain of my colleagues.",
  ),
  no(
    7,
    "a piece of buttered toast",
    [:edible, :bread, :open, :handheld, :hot],
    "It fell on the floor earlier. You may guess which way up.",
  ),
  no(
    7,
    "a jam doughnut",
    [:edible, :filling, :wrapped, :handheld, :sweet],
    "Fried dough with a secret, which it will shortly confide to your cuff.",
  ),
  no(
    7,
    "a bread bowl of chowder",
    [:edible, :bread, :filling, :open, :hot],
    "A hollowed loaf, doing the work of crockery.",
  ),
  no(
    7,
    "a bread-and-butter pudding",
    [:edible, :bread, :filling, :two_pieces, :stacked, :hot, :sweet],
    "Slice upon slice with raisins between, drowned in custard and baked.",
  ),
  no(
    6,
    "an Oreo",
    [:edible, :filling, :two_pieces, :handheld, :sweet],
    "Two dark biscuits, cemented with something that the makers call creme.",
  ),
  no(
    6,
    "a Cornish pasty",
    [:edible, :filling, :wrapped, :handheld, :hot, :meat],
    "A whole dinner, sealed in pastry and built to survive a mine shaft.",
  ),
  no(
    5,
    "a steamed pork bun",
    [:edible, :bread, :bun, :filling, :wrapped, :handheld, :hot, :meat],
    "Soft bread on every side, and no sign of how the pork got in.",
  ),
  no(
    4,
    "a taco",
    [:edible, :bread, :flatbread, :filling, :folded, :handheld, :hot, :meat],
    "One tortilla, bent double around more than it can hold.",
  ),
  no(
    3,
    "a burrito",
    [:edible, :bread, :flatbread, :filling, :wrapped, :handheld, :hot, :meat, :cheese],
    "A tortilla rolled shut. A Massachusetts court had to hear this very case in 2006.",
  ),
  no(
    3,
    "a quesadilla",
    [:edible, :bread, :flatbread, :filling, :two_pieces, :handheld, :hot, :cheese],
    "Cheese melted between two tortillas. It is very nearly two-dimensional.",
  ),
  no(
    3,
    "a Swedish sandwich cake",
    [:edible, :bread, :filling, :two_pieces, :stacked, :meat, :cheese],
    "Tiers of bread and ham, iced with cream cheese and served at funerals.",
  ),
  no(
    2,
    "a hot dog",
    [:edible, :bread, :bun, :filling, :folded, :handheld, :hot, :meat],
    "A sausage in a hinged bun. You knew that it would come to this.",
  ),
  no(
    1,
    "an open sandwich",
    [:edible, :bread, :open, :meat],
    "Roast beef on a single slice of rye. Ignore the name: a decoy duck is no duck.",
  ),
]
