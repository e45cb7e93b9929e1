import ./jobs { Plan }
import ./solar { Ring }
import ./works { Split }

type Step = order(Order) | wait(u8) | yes | no
type Steps = List<Step> where it.size <= 10

// Most of what can go wrong needs a large swarm, so this begins where Mercury is running out.
fn midgame() -> Dialog {
  var dialog = Dialog.new()
  _ = dialog.answer(:order(:split(Split { mining: 26, copying: 32 })))
  _ = dialog.answer(:order(:build(Plan {
    ring: Ring { orbit: :au_0_3, tilt: :by_90 },
    percent: 30,
  })))

  _ = dialog.answer(:order(:send(:mercury, :venus, 50)))
  _ = dialog.answer(:next(14))
  dialog
}

// Answers a command, and checks that warnings are shown and that a freeze comes only through one.
fn Dialog.check_answer(edit self, command: Command, edit last_reply: Text) {
  was_frozen = @session.game.is_frozen()
  reply = @answer(command)
  expect reply.contains("WARNING") == @session.awaits_answer()
  if @session.game.is_frozen() and not was_frozen {
    expect command == :yes and last_reply.contains("even if you launch no more")
  }

  last_reply = reply
}

test "in any game, a freeze follows a warning, and reports change nothing" (
  steps: Steps,
  is_reckless: Bool,
) {
  var dialog = midgame(), last_reply = ""
  for step in steps {
    command: Command = match step {
      :order(order) => :order(order)
      :wait(decades) => :next(Int(decades % 8) + 1)
      :yes => :yes
      :no => :no
    }

    dialog.check_answer(command, edit last_reply)
  }

  if is_reckless {
    flat = Plan { ring: Ring { orbit: :au_0_3, tilt: :flat }, percent: 100 }
    dialog.check_answer(:order(:build(flat)), edit last_reply)
    while dialog.session.game.ending() is none {
      dialog.check_answer(:yes, edit last_reply)
      dialog.check_answer(:next(50), edit last_reply)
    }
  }

  before = dialog.session
  for report in Report.all { expect not dialog.answer(:show(report)).is_empty() }
  expect dialog.session == before
}
