// Her speed after each answer, by its first letter. An answer is + if it's right, and - if not.
fn speeds(choice: Speed, answers: Str) -> Text {
  var pacing = Pacing(choice), letters = ""
  for answer in answers.chars {
    pacing.count(pacing.speed, is_right: answer == '+')
    letters.add(pacing.speed.title[..1])
  }

  letters
}

test "two wrong answers slow her down, as far as Stroll, and three right ones bring her back" {
  expect speeds(:trot, "------++++++") == "TWWSSSSSWWWT"
}

test "only answers in a row count" {
  expect speeds(:trot, "-+-") == "TTT"
  expect speeds(:trot, "--++-+++") == "TWWWWWWT"
}

test "she comes back no further than the choice" {
  expect speeds(:walk, "+++--++++++") == "WWWWSSSWWWW"
}

type Event = choose(Speed) | answer(is_right: Bool) | answer_at(Speed, is_right: Bool)

// The model keeps every answer since the count last started, and looks at the end of that list.
test "she follows the rule through any choices and answers" (events: [Event]) {
  var pacing = Pacing(:trot)
  var choice = 0, speed = 0, answers = List<Bool>()
  for event in events {
    match event {
      :choose(chosen) => {
        pacing = Pacing(chosen)
        choice = Int(chosen)
        speed = choice
        answers.clear()
      }
      :answer(is_right) => {
        pacing.count(pacing.speed, is_right)
        answers.push(is_right)
      }
      :answer_at(played, is_right) => {
        pacing.count(played, is_right)
        if Int(played) == speed { answers.push(is_right) }
      }
    }

    if answers is [.., false, false] and speed < 2 {
      speed += 1
      answers.clear()
    } else if answers is [.., true, true, true] and speed > choice {
      speed -= 1
      answers.clear()
    }

    expect Int(pacing.choice) == choice and Int(pacing.speed) == speed
  }
}
