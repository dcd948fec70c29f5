test "the sample definitions can be typed as they are" {
  topic = each(Topic.all)
  expect inputs.read(topic, [], sample_definition(topic)) is :statement(:definition(_))
}
