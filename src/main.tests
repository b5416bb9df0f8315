// These run the real main on a simulated machine. Whole drawings are left to the scripts in test/.
import server/scenarios { CommandResult, read_file, run_command }

fn with_tool(scene: fn()) { scenarios.run(main, autostart: false, scene) }

test "a refusal names its option, and writes nothing" with scenarios {
  (arguments, words) = each(
    ("--seed 5 --paper A4 --out day.svg", "--paper is too small: day 5 would only fit at 45%"),
    ("--paper A5 --out day.svg", "--paper"),
    ("--paper 99x297", "--paper"),
    (
      "--seed 6 --paper 209x297 --sheets 2x1 --out day.svg",
      "--paper is too small: day 6 would only fit at 49%",
    ),
    ("--seed 5 --paper A4 --sheets 2x2", "--out"),
    ("--seed 5 --sheets 2x1 --out day.svg", "--paper"),
    ("--sheets 1x1", "--paper"),
    ("--sheets 2x1 --plan", "--paper"),
    ("--seed 6 --paper 209x297 --sheets 2x1 --plan", "too small"),
    ("--seed 5 --paper 1200x229 --plan", "--paper is too small: day 5 would only fit at 49%"),
    ("--seed 5 --paper 1201x297 --plan", "--paper"),
    ("--paper A3 --sheets 5x1 --out day.svg", "--sheets"),
    ("--seed 5 --paper A3 --sheets 5x1 --out day.svg", "--sheets"),
    ("--seed 1.5 --plan", "--seed"),
    ("--seed 5 --leaders Bella,Max,Rex --plan", "--leaders"),
    ("--seed 5 --leaders Bella, --plan", "--leaders"),
    ("--seed 5 --leaders Butterfly --out day.svg", "--leaders"),
    ("--seed 5 --leaders 'Bella, Max' --plan", "--leaders"),
    ("--seed 5 --leaders Zoë", "--leaders"),
    ("--leaders= --out day.svg", "--leaders"),
    ("--leaders Max,MAX --paper A4 --sheets 2x2 --out day.svg", "--leaders"),
    ("--seed 6 --leaders Max,MAX --plan", "--leaders"),
    ("--seed 6 --leaders Bella --leaders Max --plan", "--leaders"),
    ("--seed 6 --leaders Bella,Max --paper A3 --leaders Bella,Max --out day.svg", "NAME,NAME"),
  )

  with_tool(() => {
    result = run_command(arguments)
    expect result.exit_code == 2 and result.stdout == "" and result.stderr.contains(words)
    expect read_file("day.svg") is none and read_file("day-r1c1.svg") is none
  })
}

const day_6 = """
  Day 6
  05:47 Vlei, a leader, proposes. Vlei, Wick. 2 of 5 sneezes: the pack dozes on.
  09:20 Ember proposes. Ember, Cinder, Wick, Vlei, Gourd. 5 of 11 sneezes: the pack dozes on.
  12:47 Umber, a leader, proposes. Umber, Ember. 2 of 5 sneezes: the pack dozes on.
  15:32 Ember proposes. Ember, Tansy, Ember, Wick, Cinder, Umber, Fig, Tansy, Gourd, Fig, Vlei. 11 of 11 sneezes: the hunt begins.
  """

const day_5 = """
  Day 5
  06:52 Pula, a leader, proposes. Pula, Slip. 2 of 5 sneezes: the pack dozes on.
  09:46 Tansy proposes. Tansy, Ash, Pula, Slip, Tansy, Ochre. 6 of 11 sneezes: the pack dozes on.
  13:24 Tansy proposes. Tansy, Ochre, Ash, Pula, Slip, Nettle, Ochre, Tansy, Slip, Nettle, Pula. 11 of 11 sneezes: the hunt begins.
  """

const day_7 = """
  Day 7
  05:50 Ash proposes. Ash, Wick, Tansy, Umber, Cinder, Nettle. 6 of 11 sneezes: the pack dozes on.
  08:42 Umber proposes. Umber, Nettle, Ash, Husk, Wick, Gourd. 6 of 11 sneezes: the pack dozes on.
  12:12 Tansy, a leader, proposes. Tansy, Gourd, Nettle, Wick, Cinder. 5 of 5 sneezes: the hunt begins.
  """

const day_minus_3 = """
  Day -3
  05:38 Gourd, a leader, proposes. Gourd, Ibis. 2 of 5 sneezes: the pack dozes on.
  08:50 Tansy proposes. Tansy, Nettle, Fig, Quill, Slip, Gourd. 6 of 11 sneezes: the pack dozes on.
  11:15 Fig proposes. Fig, Nettle, Quill, Ibis, Tansy. 5 of 11 sneezes: the pack dozes on.
  13:48 Quill, a leader, proposes. Quill, Ibis, Slip, Fig, Tansy. 5 of 5 sneezes: the hunt begins.
  """

const day_10 = """
  Day 10
  07:29 Tansy proposes. Tansy, Umber, Loam, Burr, Ibis. 5 of 11 sneezes: the pack dozes on.
  11:05 Jinx, a leader, proposes. Jinx, Loam, Ibis. 3 of 5 sneezes: the pack dozes on.
  14:27 Umber proposes. Umber, Dusk, Jinx, Tansy, Ibis, Ember, Dusk, Loam, Ibis, Umber, Burr. 11 of 11 sneezes: the hunt begins.
  """

test "a plan tells the day and its scale, and saves nothing" with scenarios {
  (arguments, day, summary) = each(
    ("--seed 6 --plan", day_6, "760x420 mm, 1x1 sheets, 100%"),
    ("--seed 5 --paper a3 --plan", day_5, "420x297 mm, 1x1 sheets, 65%"),
    ("--seed 6 --paper 210x297 --sheets 2x1 --plan", day_6, "210x297 mm, 2x1 sheets, 50%"),
    ("--seed 10 --paper letter --sheets 4x4 --plan", day_10, "279x216 mm, 4x4 sheets, 150%"),
    ("--seed 5 --plan --out day.svg", day_5, "594x420 mm, 1x1 sheets, 100%"),
    ("--seed 5 --seed 6 --paper A1 --paper A3 --plan", day_6, "420x297 mm, 1x1 sheets, 52%"),
    ("-s 7 -o day.svg --paper A2 --plan", day_7, "594x420 mm, 1x1 sheets, 95%"),
    ("--seed -3 --paper A1 --plan", day_minus_3, "841x594 mm, 1x1 sheets, 108%"),
    ("--seed 5 --paper A4 --sheets 2x2 --plan", day_5, "297x210 mm, 2x2 sheets, 90%"),
  )

  with_tool(() => {
    expect run_command(arguments) == CommandResult { stdout: "{day}\n{summary}\n" }
    expect read_file("day.svg") is none
  })
}

test "a plan spells the leaders' names as they were typed" with scenarios {
  (arguments, day, summary) = each(
    (
      "--seed 6 --leaders Bella,Max --plan",
      day_6.replace("Vlei", "Bella").replace("Umber", "Max"),
      "760x420 mm, 1x1 sheets, 100%",
    ),
    (
      "--seed 5 --leaders Rex --plan",
      day_5.replace("Nettle", "Rex"),
      "594x420 mm, 1x1 sheets, 100%",
    ),
    (
      "--seed 10 --leaders bo,McTavish --paper A4 --sheets 2x2 --plan",
      day_10.replace("Jinx", "bo").replace("Dusk", "McTavish"),
      "297x210 mm, 2x2 sheets, 90%",
    ),
    (
      "--seed 6 --leaders Ember --plan",
      day_6.replace("Ember", "?").replace("Vlei", "Ember").replace("?", "Vlei"),
      "760x420 mm, 1x1 sheets, 100%",
    ),
    // Tansy, who doesn't lead, takes the name that the first leader gave up.
    (
      "--seed 5 --leaders TANSY --plan",
      day_5.replace("Nettle", "TANSY").replace("Tansy", "Nettle"),
      "594x420 mm, 1x1 sheets, 100%",
    ),
    (
      "--seed=5 --leaders=TANSY --paper=1200X230 --plan",
      day_5.replace("Nettle", "TANSY").replace("Tansy", "Nettle"),
      "1200x230 mm, 1x1 sheets, 50%",
    ),
    // The leaders swap names.
    (
      "--seed 6 --leaders Umber,Vlei --plan",
      day_6.replace("Umber", "?").replace("Vlei", "Umber").replace("?", "Vlei"),
      "760x420 mm, 1x1 sheets, 100%",
    ),
  )

  with_tool(() => {
    expect run_command(arguments) == CommandResult { stdout: "{day}\n{summary}\n" }
  })
}

type OtherOption = seed | paper | sheets | out
type Argument = leaders(first: Size, second: Size?, is_joined: Bool) | other(OtherOption)

// Each leader proposes a rally on day 6, so a plan tells both of their names.
test "a name that's given is used or refused, and never dropped" (arguments: List<Argument>)
    with scenarios {
  pets = ["Bella", "Max", "Rex"]
  var line = "--plan --seed 6 --paper A3", given = List<Text>(), uses = 0
  for argument in arguments.first_items(4) {
    line += match argument {
      :leaders(first, second, is_joined) => {
        names = [some(first), second].filter_map(pet => pet.map(i => "{pets[i % 3]}"))
        given.extend(names)
        uses += 1
        " --leaders{if is_joined { "=" } else { " " }}{names.join(",")}"
      }
      :other(:seed) => " -s 6"
      :other(:paper) => " --paper A1"
      :other(:sheets) => " --sheets 2x2"
      :other(:out) => " --out day.svg"
    }
  }

  with_tool(() => {
    result = run_command(line)
    if uses <= 1 and Set.of(given).size == given.size {
      expect result.exit_code == 0
      expect given.all(name => result.stdout.contains("{name}, a leader"))
    } else {
      expect result.exit_code == 2 and result.stdout == ""
      expect result.stderr.contains("--leaders") and result.stderr.contains("NAME,NAME")
    }
  })
}
