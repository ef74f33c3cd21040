import server/scenarios { becomes_true, run_command, start_command }

fn transcript(input: Str) -> Text {
  result = run_command("", input: input)
  expect result.exit_code == 0 and result.stderr == ""
  result.stdout
}

test "a whole conversation" with scenarios {
  scenarios.run(main, autostart: false, () => {
    expect transcript("I wish for a palace\r\n\nwhat?\ncancel the previous wish") == """
        The lamp coughs, and out comes a genie with a ledger under his arm.
        "Your wishes are unlimited. I ask only that they be consistent.
        Try: I wish for a palace. Then: cancel wish 1. Or ask me for help."

        Wish 1: you wish for a palace.
        Wish 1 is granted.
        Wish 1 stands alone.
        I raise a palace out of the sand.
        Around you: a palace.

        I don't follow, and I never guess at a wish. Say "help" for the forms I know.

        Wish 2: you wish that wish 1 be refused.
        Wish 2 is granted.
        I take back wish 1, because wish 2 cancels it.
        Wish 2 stands alone.
        With my apologies, I let the wind have a palace.
        Around you: nothing but sand.

        He blots the ledger, bows, and pours himself back into the lamp.


      """
    expect transcript("Kindly refuse this wish\n").contains("wish 1 chases its own tail")
    expect transcript("quit\nI wish for a palace\n") == transcript("")
    expect run_command("--nope").exit_code == 2
  })
}

test "on a terminal, he answers each line as it comes, within its width" with scenarios {
  scenarios.run(main, autostart: false, () => {
    process = start_command("", has_terminal: true)
    process.type_text("I wish for a cat if there is no cat\n")
    expect becomes_true(1s, () => process.terminal_output().contains("Will you withdraw wish 1?"))

    process.type_text("quit\n")
    expect process.wait_for_exit(1s) == 0
    expect process.terminal_output().lines().all(line => line.size <= 80)
  })
}

test "he answers each command on a blank ledger, and reads nothing after quit" with scenarios {
  scenarios.run(main, autostart: false, () => {
    lines: [Str] = [
      "ledger",
      "why",
      "yes",
      "Cancel the previous wish",
      "Cancel wish 0",
      "I wish for more wishes",
      "look",
      "help",
      "quit",
      "I wish for a palace",
    ]
    expect transcript(lines.join("\n") + "\n") == """
        The lamp coughs, and out comes a genie with a ledger under his arm.
        "Your wishes are unlimited. I ask only that they be consistent.
        Try: I wish for a palace. Then: cancel wish 1. Or ask me for help."

        The ledger is blank, and perfectly consistent.

        With no wish in play, that is a question for a philosopher.

        We aren't haggling over anything just now. What do you wish?

        There is no previous wish in the ledger.

        No wish will ever have that number. The ledger starts at 1, and my arm gets tired.

        You have unlimited wishes already. People never read the lamp.

        Around you: nothing but sand.

        I grant a wish whenever its condition is met and no granted wish cancels it.
        You may wish for things, or about wishes:
          I wish for a palace and a camel
          I wish there were no palace
          Cancel wish 2
          Kindly refuse this wish
          Refuse all earlier wishes (or later, or other)
          I wish the next wish were granted (and once it is, that can't be canceled)
        Any wish may have conditions, joined by "and" or "or":
          I wish for a moat if there is a palace
          I wish for a fig unless the next wish is granted
          Cancel wish 1 if wish 2 is refused or any later wish is granted
        These aren't wishes:
          ledger       lists the wishes
          why 2        explains a verdict
          look         describes the world
          outcomes     lists the consistent outcomes (or: outcomes where there is a dog)
          choose B     moves to one of them (or: choose a world where there is a dog)
          withdraw 2   strikes a wish out
          restore 2    brings a withdrawn wish back, under its old number
          never mind   backs out of a paradox
          quit         sends me home

        He blots the ledger, bows, and pours himself back into the lamp.


      """
  })
}
