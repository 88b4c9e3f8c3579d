// Plays made-up days at the shop on the real server and on the plain model, and compares them after
// each step.
import server/scenarios
import ./main { play }
import ./model { Comic, Issue, Who }
import ./model_comparisons { compare_all, compare_shelf }
import ./model_steps { Scene, Step }

with scenarios

type Steps = List<Step> where 24 <= it.size <= 56

test "the shop agrees with a plain model" (steps: Steps) {
  set_time_limit(5m)
  play_steps(steps)
}

// In the test above, a correction seldom meets other copies of both its numbers.
type BusyStep =
  | order(Who, Issue, Issue?)
  | arrive(Issue, is_scarce: Bool)
  | correct_latest(Issue)
  | correct_oldest(Issue)
  | pass_on(Who)
  | pick_up_and_find(Who, Issue)
  | put_back(Who)
  | undo_latest
  | lower_latest

type BusySteps = List<BusyStep> where 12 <= it.size <= 24

test "corrections in one busy series agree with the model" (steps: BusySteps) {
  set_time_limit(5m)
  play_steps(steps.flat_map(step => match step {
    :order(who, first, last) => [Step.order(who, :ferry, first, last)]
    :arrive(issue, is_scarce) => [
      Step.arrive(Comic { book: :ferry, issue }, if is_scarce { 1 } else { 2 }, :shipment),
    ]
    :correct_latest(issue) => [Step.correct_latest(issue)]
    :correct_oldest(issue) => [Step.correct_oldest(issue)]
    :pass_on(who) => [Step.flip_mark(who), :release(who)]
    :pick_up_and_find(who, issue) => [Step.pick_up(who), :find(who, Comic { book: :ferry, issue })]
    :put_back(who) => [Step.put_back(who)]
    :undo_latest => [Step.undo_latest]
    :lower_latest => [Step.lower_latest(1)]
  }))
}

fn play_steps(steps: [Step]) {
  play(() => {
    var scene = Scene()
    for step in steps {
      scene.take_step(step)
      compare_all(scene)
    }

    compare_shelf(scene)
  })
}
