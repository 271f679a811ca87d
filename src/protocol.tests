test "a request's words may be spaced in any way" {
  expect parse(" open\tvan  60 dim clicks dim ") == :open("van", 60, Set.of(["dim", "clicks"]))
  expect parse("open van 1000000") == :open("van", 1_000_000, Set())
  expect parse("result volts fail") == :result("volts", :failed)
  expect parse("discard  volts ") == :discard("volts")
  expect parse("tried  pump ") == :tried("pump")
}

test "a command with the wrong arguments is told apart from a line that isn't a command" {
  expect parse(
    each(
      "open van",
      "open van -1",
      "open van 1000001",
      "open van 99999999999999999999999",
      "open van soon",
      "result volts maybe",
      "discard",
      "discard volts fail",
      "tried",
      "tried pump relay",
      "abandon 17",
      "priors",
      "quit now",
    )
  ) fails :bad_arguments
  expect parse(each("", "OPEN van 60", "GET / HTTP/1.1")) fails :unknown_command
}
