test "each supper starts exactly at its price" {
  expect [0, 1, 24, 25, 49, 50, 99, 100, 400].map(supper_for)
    == [:nothing, :bread, :bread, :soup, :soup, :pie, :bed, :feast, :feast]
  expect next_goal(50) == "Another 25p would have bought a pie and a bed at the inn."
  expect next_goal(100) == "No teller in town eats better."
}
