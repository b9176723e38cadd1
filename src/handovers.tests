import server/private_rows { Private }
import ../share/answer { Answer }
import ../share/land { Plot }
import ./permissions
import ./village { march }

test "a permission whose square left under an earlier release doesn't come back with it" {
  answer = Answer { choice: :open, squares: [0, 1], first_day: march(1), last_day: march(31) }
  var before = State {}
  before.answers.put("old", Private("eero", answer))
  before.plots.put(0, Plot { owner_id: each(some("sari"), none) })
  before.plots.put(1, Plot { owner_id: "eero" })

  var after = copy before
  after.plots.put(0, Plot { owner_id: "eero" })
  end_permissions(before, edit after, march(5))
  expect permissions.land_on(after, march(10))[..2].map(it => it.status) == [:unanswered, :open]
}
