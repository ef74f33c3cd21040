import server/scenarios { becomes_true, run_command, start_command }

fn transcript(input: Str) -> Text {
  result = run_command("", input: input)
  expect result.exit_code == 0 and result.stderr == ""
  result.stdout
}

test "a whole conversation" with scenarios {
  scenarios.run(main, autostart: false, () => {
    expect transcript("I wish for a palace\r\n\nwhat?\ncancel the previous wish") == """
        The lamp coughs, and out comes a genie with a ledger under his arm.
        "Your wishes are unlimited. I ask only that they be consistent.
        Try: I wish for a palace. Then: cancel wish 1. Or ask me for help."

        Wish 1: you wish for a palace.
        Wish 1 is granted.
        Wish 1 stands alone.
        I raise a palace out of the sand.
        Around you: a palace.

        I don't follow, and I never guess at a wish. Say "help" for the forms I know.

        Wish 2: you wish that wish 1 be refused.
        Wish 2 is granted.
        I take back wish 1, because wish 2 cancels it.
        Wish 2 stands alone.
        With my apologies, I let the wind have a palace.
        Around you: nothing but sand.

        He blots the ledger, bows, and pours himself back into the lamp.


      """
    expect transcript("Kindly refuse this wish\n").contains("wish 1 chases its own tail")
    expect transcript("quit\nI wish for a palace\n") == transcript("")
    expect run_command("--nope").exit_code == 2
  })
}

test "on a terminal, he answers each line as it comes, within its width" with scenarios {
  scenarios.run(main, autostart: false, () => {
    process = start_command("", has_terminal: true)
    process.type_text("I wish for a cat if there is no cat\n")
    expect becomes_true(1s, () => process.terminal_output().contains("Will you withdraw wish 1?"))

    process.type_text("quit\n")
    expect process.wait_for_exit(1s) == 0
    expect process.terminal_output().lines().all(line => line.size <= 80)
  })
}
