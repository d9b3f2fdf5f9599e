test "a command reads back from its text" (command: Command) {
  expect Command.read("{command}") == command
}

test "a command's case and spaces don't matter" {
  expect Command.read(" *wai ") == :wait_to_continue
  expect Command.read("*Opc?") == :ask_if_complete
  expect Command.read("settle  -2.5 , 30") == :settle(-2.5, 30)
  expect "{Command.settle(-2.5, 30)}" == "SETTLE -2.5,30"
}

test "text that isn't one valid command is refused" {
  text = each(
    "",
    "*OPC",
    "*WAI 1",
    "*WAI;MEAS?",
    "SWEEP",
    "SWEEP 0",
    "SWEEP -1",
    "SWEEP 604800.001",
    "SWEEP 0.0015",
    "SWEEP 1,2",
    "SETTLE 5",
    "SETTLE 1000.001,1",
    "SETTLE 1,2,3",
    "SWEEP 99999999999999999999",
  )
  expect Command.read(text) is none
}
