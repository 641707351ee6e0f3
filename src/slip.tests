import ./onlooker { is_met }
import ./samples { every_prediction, every_week_of, typed }
import ./week { Week }

fn prediction_of(keys: Str) -> Prediction {
  (typed(keys).fortune() else panic("it's a fortune")).first
}

fn meaning_of(keys: Str) -> Text { meaning(prediction_of(keys)) }

test meaning_of {
  "s"       => "sing is on some day"
  "n s"     => "sing is on no day"
  "s b k"   => "some sing is on an earlier day than some kiss"
  "n s b k" => "no sing is on an earlier day than any kiss"
  "s a k"   => "some sing is on a later day than some kiss"
  "n s a k" => "no sing is on a later day than any kiss"
  "s w k"   => "some day has both sing and kiss"
  "n s w k" => "no day has both sing and kiss"
  "s u k"   => "sing is on Monday, kiss isn't, and sing goes on daily until a kiss"
  "n s u k" => "no sing is earlier than the first kiss (with no kiss, no sing)"
}

test "each form's meaning agrees with the verdict, in every week of its two omens" {
  prediction = prediction_of("{each("", "n ")}s{each("", " b k", " a k", " w k", " u k")}")
  condition = meaning(prediction)
  for week in every_week_of(:sing, :kiss) {
    expect is_met(condition, week) == prediction.judge(week).is_true
  }
}

test "every prediction's meaning agrees with the verdict" (week: Week) {
  for prediction in every_prediction() {
    expect is_met(meaning(prediction), week) == prediction.judge(week).is_true
  }
}

test "every meaning is drawn whole, on either line" {
  other = prediction_of("s")
  for prediction in every_prediction() {
    for (first, second) in [(prediction, other), (other, prediction)] {
      var frame = Frame.new((80, 2))
      draw_meaning(edit frame, 0, Fortune { first, second })
      expect frame.text().lines().map(line => Text(line.trim()))
        == ["True if {meaning(first)}", "and if {meaning(second)}"]
    }
  }
}
