import ./sample

test "the map shows doors and dogs, and only the people who are known" {
  lane = sample.lane()
  expect draw(lane, [lane.people[0]]).first_items(8).join("\n") == """
                               west side CHURCH east side
                                         |    |
                                RED DOOR #    # BLUE DOOR
                   black terrier, bark 3 |    |
                 Agnes Thrupp, widow, 81 |    |
                                         |    |
                               BLUE DOOR #    # GREEN DOOR
                   brown spaniel, bark 5 |    | white terrier, bark 7
    """
}

test "the map fits in 80 columns" (seed: u32) {
  lane = sample.generated(seed)
  expect draw(lane, lane.people).all(line => line.size <= 80)
}

test "wrapping keeps a bracketed description on one line" {
  filler = "word ".repeat(13)
  expect wrap("{filler} to [the widow opposite the pug], please", margin: "| ")
    == ["| {filler}to", "| [the widow opposite the pug], please"]
  expect wrap(" ").is_empty()
}
