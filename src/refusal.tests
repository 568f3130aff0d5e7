fn to_ann_and_bo(for_ann: Str, for_bo: Str) -> List<Refusal> {
  [Refusal { recipients: "ann", reason: for_ann }, Refusal { recipients: "bo", reason: for_bo }]
}

test "recipients share a line if the letter was turned down, and they have no other reason" {
  expect share_line(to_ann_and_bo("554", "554"), "554")
    == [Refusal { recipients: "ann, bo", reason: "554" }]
}

test "a recipient with a reason of their own keeps everyone's lines apart" {
  expect share_line(to_ann_and_bo("550", "554"), "554") == to_ann_and_bo("550", "554")
}

test "recipients don't share a line if the letter went to someone else" {
  expect share_line(to_ann_and_bo("550", "550"), none) == to_ann_and_bo("550", "550")
}
