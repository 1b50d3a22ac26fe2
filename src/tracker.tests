import ./frame { Announcement }

const frame_bits = 8 * frame.size_in_bytes(1)

// Takes each frame's counter and first bit. Returns what each confirms, with a ? after any doubt,
// and a ' for each part before its own.
fn verdicts_at(sightings: [(Int, Int)]) -> Text {
  announcement = Announcement { serial: 0, at: 0, from: 1, to: 1 }
  var tracker = Tracker.new(1), answers = List<Text>()
  for (counter, bit) in sightings {
    confirmed = tracker.admit(Arrival { frame: Frame { counter, announcement, words: [0] }, bit })
    names = confirmed.map(one => {
      "{one.frame.counter}{"'".repeat(one.part)}{if one.follows_doubt { "?" } else { "" }}"
    })

    answers.push(if names.is_empty() { "-" } else { names.join("+") })
  }

  answers.join(" ")
}

// The frames come one straight after another.
fn verdicts(counters: [Int]) -> Text {
  verdicts_at(List.filled_by(counters.size, i => (counters[i], i * frame_bits)))
}

test "the first frame, and the first after a jump, wait for the next" {
  expect verdicts([0, 1, 2, 90, 91, 92]) == "- 0+1 2 - 90+91 92"
}

test "a counter that nothing agrees with is never used" {
  expect verdicts([5, 6, 999, 8, 9]) == "- 5+6 - 8? 9"
  expect verdicts([5, 6, 0, 8]) == "- 5+6 - 8?"
  expect verdicts([999, 6, 7]) == "- - 6?+7"
  expect verdicts([1, 3, 5, 7]) == "- - - -"
  expect verdicts([4, 4, 4]) == "- - -"
}

test "damage that keeps the stream's length, to within half a frame, raises no doubt" {
  slip = each(-frame_bits / 2, -1, 0, 1, frame_bits / 2 - 1)
  expect verdicts_at([(0, 0), (1, frame_bits), (4, 4 * frame_bits + slip)]) == "- 0+1 4"
  expect verdicts_at([(0, 0), (1, frame_bits), (4, 4 * frame_bits + frame_bits / 2)]) == "- 0+1 -"
}

test "a frame is discarded if those on either side agree, and only the later agrees with it" {
  (late, less_late) = (2 * frame_bits + frame_bits * 6 / 10, 4 * frame_bits + frame_bits * 3 / 10)
  expect verdicts_at([(0, 0), (1, frame_bits), (2, late), (4, less_late)]) == "- 0+1 - 4?"
}

test "a frame that's sent twice is used once" { expect verdicts([1, 2, 2, 3]) == "- 1+2 - 3" }

test "a restart or a replay begins a part, with the first of the two frames that agree" {
  expect verdicts([7, 8, 0, 1, 2, 0, 1]) == "- 7+8 - 0'+1' 2' - 0''+1''"
  expect verdicts([0, 1, 2, 3, 2, 3, 4, 5]) == "- 0+1 2 3 - 2'+3' 4' 5'"
}

test "there's no 101st part" {
  hundred = List.filled_by(200, i => 7 + i % 2)
  expect verdicts(hundred) succeeds
  expect verdicts(hundred + [0, 1]) fails WentBack { from: 8, to: 0, bit: 41_600 }
}
