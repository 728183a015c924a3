import ./checker { check_chart }
import ./samples { cut_12, received }
import ./timing { Timing }

fn pass_at(shot: Shot) -> Take { Take(shot, check_chart(shot.original, shot.original)) }

test "a studio shot's score is its own, though a set shot and another studio shot share its title" {
  first = received(Timing { ..cut_12, title: "The big drum" })
  second = received(Timing { ..cut_12, title: "The big drum", scene: :cat })
  var progress = Progress {}
  progress.add_take(pass_at(first))
  expect progress.takes[0].shot == "The big drum (studio)" and progress.shots_passed() == 0
  expect [first, second, reel[1]].map(shot => progress.best_score(shot)) == [100, none, none]

  progress.add_take(pass_at(reel[1]))
  expect progress.best_score(second) is none and progress.shots_passed() == 1
}

test "a take that was saved before there were studio shots counts only for its set shot" {
  progress = json.decode<Progress>(`{"takes":[{"shot":"The big drum","score":100,"faults":[]}]}`)
  expect progress.best_score(reel[1]) == 100
  expect progress.best_score(received(Timing { ..cut_12, title: "The big drum" })) is none
}
