// The terms that tie the scorer's steps to the model.

part of scoring

// The step's way is a placement that earns its score, and goes on from its previous step's.
spec fn is_linked(steps: [Step], step: Step, query: [Letter], name: [Letter]) -> Bool {
  is_placement(query, name, step.way)
    and earned(query, name, step.way) == step.score
    and model.end_of(step.way) == step.position + 1
    and step.previous < steps.size
    and (step.way.size == 0 or steps[step.previous].way == step.way[..step.way.size - 1])
}

spec fn all_linked(steps: [Step], query: [Letter], name: [Letter]) -> Bool {
  every at in 0..steps.size { is_linked(steps, steps[at], query, name) }
}

// Where the letters of the step before `at` end, in the row that begins at `first`.
spec fn end_before(steps: [Step], first: Int, at: Int) -> Int {
  if 0 <= first < at <= steps.size { steps[at - 1].position + 1 } else { -1 }
}

// `steps[first..last]` has, in order, each way for `count` letters to end by `end`, with its score.
spec fn is_row(
  steps: [Step],
  first: Int,
  last: Int,
  query: [Letter],
  name: [Letter],
  count: Int,
  end: Int,
) -> Bool {
  0 <= first <= last <= steps.size
    and (every at in first..last {
      steps[at].way.size == count
        and end_before(steps, first, at) <= steps[at].position < end
        and 0 <= steps[at].score == best_at(query, name, count, steps[at].position + 1)
        and none_between(query, name, count, end_before(steps, first, at), steps[at].position)
    })
    and none_between(query, name, count, end_before(steps, first, last), end)
}
