import ./jobs { Plan }
import ./solar { Ring }
import ./works { Split }

type Step = order(Order) | wait(u8) | yes | no
type Steps = List<Step> where it.size <= 10

// Most of what can go wrong needs a large swarm, so this begins where Mercury is running out.
fn midgame() -> Dialog {
  var dialog = Dialog.new()
  _ = dialog.answer(:order(:split(Split { mining: 26, copying: 32 })))
  _ = dialog.answer(:order(:build(Plan {
    ring: Ring { orbit: :au_0_3, tilt: :by_90 },
    percent: 30,
  })))

  _ = dialog.answer(:order(:send(:mercury, :venus, 50)))
  _ = dialog.answer(:next(14))
  dialog
}

test "in any game, reports work and change nothing, and a freeze follows a warning" (steps: Steps) {
  var dialog = midgame(), last_warning = ""
  for step in steps {
    was_frozen = dialog.session.game.is_frozen()
    command: Command = match step {
      :order(order) => :order(order)
      :wait(decades) => :next(Int(decades % 8) + 1)
      :yes => :yes
      :no => :no
    }

    reply = dialog.answer(command)
    expect reply.contains("WARNING") == dialog.session.awaits_answer()
    if dialog.session.game.is_frozen() and not was_frozen {
      expect step == :yes and last_warning.contains("even if you launch no more")
    }

    last_warning = reply
  }

  before = dialog.session
  for report in Report.all { expect not dialog.answer(:show(report)).is_empty() }
  expect dialog.session == before
}
