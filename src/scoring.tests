fn nine_of(frame: Frame, tenth: Frame) -> List<Frame> { List.filled(9, frame) + [tenth] }

fn score_of(frames: List<Frame>) -> Int { Game(frames).score() }

test "well-known games" {
  expect score_of(nine_of([0, 0], [0, 0])) == 0
  expect score_of(nine_of([9, 0], [9, 0])) == 90
  expect score_of(nine_of([5, 5], [5, 5, 5])) == 150
  expect score_of(nine_of([10], [10, 10, 10])) == 300
  expect score_of(nine_of([10], [10, 10, 9])) == 299
  expect score_of([[10], [7, 3], [9, 0], [10], [0, 8], [8, 2], [0, 6], [10], [10], [10, 8, 1]])
    == 167
}

test "ten pins with the second ball are a spare" {
  expect score_of(nine_of([0, 10], [0, 10, 4])) == 104
}

test "a game has ten frames" {
  frames = List<Frame>.filled(each(0, 9, 11), [1, 1])
  expect Game(frames) fails :not_ten_frames
}

test "an impossible early frame is named" {
  var frames = nine_of([1, 1], [1, 1])
  frames[3] = each([], [9], [10, 0], [6, 5], [5, 5, 5])
  expect Game(frames) fails :impossible_frame(4)
}

test "the tenth frame has a third ball only after a strike or a spare" {
  tenth: Frame = each([10], [10, 0], [5, 5], [4, 5, 1], [6, 5, 0], [10, 6, 5], [10, 10, 10, 10])
  expect Game(nine_of([1, 1], tenth)) fails :impossible_frame(10)
}
