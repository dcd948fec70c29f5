import ./helpers { heard }

test "the sample definitions can be typed as they are" {
  topic = each(Topic.all)
  expect heard(topic, sample_definition(topic)) is :statement(:definition(_))
}

test "help has drop, hint and undo after the line on adding to a definition" {
  expect help(each(Topic.all)).contains(
    "add to your definition.\ndrop FEATURE: take a feature out of your definition.\n"
      + "hint: get a repair for the case at hand.\nundo: take back your last amendment.\nyes, no:"
  )
}
