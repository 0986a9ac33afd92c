// These tests run the real main on a simulated machine.
import server/scenarios { CommandResult, run_command, start_command }

fn with_program(scene: fn()) { scenarios.run(main, autostart: false, scene) }

fn play(ticket: Int, input: Str) -> Text {
  result = run_command("--ticket={ticket}", input: input)
  expect result.exit_code == 0 and result.stderr == ""
  result.stdout
}

test "a ticket always gives the same ride, and another gives another" with scenarios {
  with_program(() => {
    expect play(7, "Ann, Bo\n") == play(7, "Ann, Bo\n")
    expect play(7, "Ann, Bo\n").lines()[1..] != play(8, "Ann, Bo\n").lines()[1..]
  })
}

test "with no input at all, strangers ride to the top" with scenarios {
  with_program(() => {
    output = play(1, "")
    expect output.contains("In you get") and output.contains("== THE TOP")
  })
}

test "a name that's taken is turned away" with scenarios {
  with_program(() => {
    expect play(1, "Ann, Bo\nann\n").contains("STEWARD: ann is already aboard.\n(2 aboard.")
  })
}

test "the steward asks again until the bet is on a runner" with scenarios {
  with_program(() => {
    output = play(1, "Ann, Bo\n\nCy\n3\nbo\n")
    expect output.count("Not a runner") == 2 and output.contains("You backed Bo")
  })
}

test "the car waits at each stop, and quit leaves it" with scenarios {
  with_program(() => {
    output = play(1, "Ann, Bo\n\nAnn\n\nQuit\n")
    expect output.contains("== STOP 1") and not output.contains("== STOP 2")
    expect output.ends_with("It is a long one.\n")
  })
}

test "a ticket has to be a number" with scenarios {
  with_program(() => { expect run_command("--ticket goose").exit_code == 2 })
}
