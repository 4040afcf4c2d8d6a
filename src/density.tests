test "a slot's quota is shared by all the reports that it's split over" {
  var tally = Tally {}
  tally.add([10, 9, 0, 9], slot_length: 10, share: 3)
  tally.add([19, 11], slot_length: 10, share: 3)
  expect tally.add([19], slot_length: 10, share: 3) fails :dense
  tally.add([20, 20, 20], slot_length: 10, share: 3)
}
