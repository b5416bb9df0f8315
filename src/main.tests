// These run the real main on a simulated machine. Whole drawings are left to the scripts in test/.
import server/scenarios { CommandResult, read_file, run_command }

fn with_tool(scene: fn()) { scenarios.run(main, autostart: false, scene) }

test "a refusal names its option, and writes nothing" with scenarios {
  (arguments, words) = each(
    ("--seed 5 --paper A4 --out day.svg", "--paper is too small: day 5 would only fit at 45%"),
    ("--paper A5 --out day.svg", "--paper"),
    ("--paper 99x297", "--paper"),
    (
      "--seed 6 --paper 209x297 --sheets 2x1 --out day.svg",
      "--paper is too small: day 6 would only fit at 49%",
    ),
    ("--seed 5 --paper A4 --sheets 2x2", "--out"),
    ("--seed 5 --sheets 2x1 --out day.svg", "--paper"),
    ("--sheets 1x1", "--paper"),
    ("--paper A3 --sheets 5x1 --out day.svg", "--sheets"),
  )

  with_tool(() => {
    result = run_command(arguments)
    expect result.exit_code == 2 and result.stdout == "" and result.stderr.contains(words)
    expect read_file("day.svg") is none and read_file("day-r1c1.svg") is none
  })
}
