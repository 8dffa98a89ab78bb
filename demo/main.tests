test "the café opens in seven stages, and the mop's water comes from the tea urn" {
  text = report(opening)
  expect text.starts_with(
    "17 steps in 7 stages. Ordered pairs: 70 of 136 (the fewest for these steps, with one supplier for each requirement)."
  )
  expect text.contains("Not needed: #4 set out chairs, #5 restack chairs, #17 turn on radio\n")
  expect text.contains("#16 heat tea urn before #12 mop\n  #16 supplies \"hot water\"")
}
