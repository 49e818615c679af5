import server/scenarios { CommandResult, run_command }

const examples = embed "../examples/"

fn example(name: Str) -> Text {
  (_, bytes) = examples.first_where(file => file.0 == name) else panic("the example exists")
  bytes.utf8_lossy()
}

// An example, with some of its text replaced.
fn edited(name: Str, original: Str, changed: Str) -> Text {
  example(name).replace(original, changed)
}

// An example, with a maximum added to each of the named stages.
fn with_maximums(name: Str, maximums: [(Str, Str)]) -> Text {
  var input = example(name)
  for (stage, maximum) in maximums {
    input = input.replace("\"name\": \"{stage}\"", "\"name\": \"{stage}\", \"maximum\": {maximum}")
  }

  input
}

// Sets up the command, with one of the examples on its disk as site.json.
fn with_tool(scene: fn(), site: Str = "high-street.json") {
  scenarios.run(main, autostart: false, files: [("site.json", example(site))], scene)
}

fn expect_bad_cycle(input: Str, message: Str) {
  expect run_command("-", input: input)
    == CommandResult { exit_code: 1, stderr: "greens: {message}\n" }
}

fn expect_bad_input(input: Str, message: Str) {
  expect run_command("-", input: input)
    == CommandResult { exit_code: 2, stderr: "greens: {message}\n" }
}

fn expect_bad_input_mentioning(input: Str, words: Str) {
  outcome = run_command("-", input: input)
  expect outcome.exit_code == 2 and outcome.stdout == ""
  expect outcome.stderr.contains(words)
}

test "each example prints its report, from a file or from standard input" with scenarios {
  (name, options) = each(
    ("corner", ""),
    ("high-street", ""),
    ("two-stages", ""),
    ("early-cut-off", ""),
    ("stages-between", ""),
    ("wrapping-crossing", ""),
    ("busy-road", ""),
    ("bus-gate", ""),
    ("late-turn", ""),
    ("bus-in-two-stages", " --extend 8"),
    ("two-buses", ""),
    ("extra-second", " --extend 3"),
    ("slip-road", ""),
    ("equal-roads", ""),
    ("all-red", ""),
  )
  printed = CommandResult { stdout: example("{name}.txt") }
  with_tool(site: "{name}.json", () => {
    expect run_command("site.json{options}") == printed
    expect run_command("-{options}", input: example("{name}.json")) == printed
  })
}

test "an extension that's too long is granted as far as there's room" with scenarios {
  with_tool(() => {
    expect run_command("site.json --extend 40").stdout
      .contains("by 40 s: there is only room for 22 s\n")
  })
}

test "each bus is extended on its own, from the same plan" with scenarios {
  input = edited("high-street.json", `"High turn", "type": "car"`, `"High turn", "type": "bus"`)
  with_tool(() => {
    sections =
      run_command("-", input: input).stdout.split_text("\nExtending ").map(part => "{part}")
    expect sections.size == 3
    expect sections[1].starts_with("High turn by 10 s\n")
    expect example("high-street.txt").ends_with("\nExtending {sections[2]}")
  })
}

test "a short cycle is refused, and the required one works" with scenarios {
  with_tool(() => {
    expect run_command("site.json --cycle 67") == CommandResult {
      exit_code: 1,
      stderr: "greens: the minimums don't fit in 67 s: they require a cycle of 68 s\n",
    }

    expect run_command("site.json --cycle 68").stdout.ends_with("by 10 s: there is no room\n")
  })
}

test "a green that wraps is shown ending in the next cycle" with scenarios {
  input = edited(
    "high-street.json",
    `"Across High"], "clearance": 6}`,
    `"Across High"], "clearance": 6}, {"name": "Early", "movements": ["High east"], "clearance": 0}`,
  )
  with_tool(() => {
    expect run_command("- --cycle 69", input: input).stdout
      .contains("High east    car         68-26     27")
  })
}

test "each mistake is told in words" with scenarios {
  (original, changed, words) = each(
    (`"name": "High west"`, `"name": "High east"`, `two movements are named "High east"`),
    (`"name": "Turn"`, `"name": "Bus"`, `two stages are named "Bus"`),
    (
      `["High turn", "High west"]`,
      `["High turn", "high west"]`,
      `there is no movement named "high west"`,
    ),
    (`["Bus gate"]`, `[]`, `"Bus gate" isn't in any stage`),
    (
      `["High turn", "High west"]`,
      `["High turn", "High turn"]`,
      `"High turn" is said to conflict with itself`,
    ),
    (`["Bus gate"]`, `["Bus gate", "High east"]`, `"High east" and "Bus gate" conflict`),
  )
  with_tool(() => expect_bad_input_mentioning(edited("high-street.json", original, changed), words))
}

// If the first four were read leniently, a conflict or part of a crossing would be dropped.
test "input that can't be taken as it's written is refused" with scenarios {
  (original, changed, words) = each(
    (`"stages"`, `"conflicts": [], "stages"`, "appears twice"),
    (
      `["High turn", "High west"]`,
      `["High turn", "High west", "High east"]`,
      "wrong number of items",
    ),
    ("15.5", "15.601", "at most 2 digits after the point"),
    (`"length": 9`, `"length": 9, "minimum": 30`, "isn't allowed here"),
    ("15.5", "-1", `"movements[5].length": must be 0.01 to 1000`),
    (`"clearance": 4`, `"clearance": 4.5`, "must be a whole number"),
    (`"length": 9`, `"length": 9, "walking_sped": 1`, "isn't allowed here"),
    ("1700", "0", "lane_capacity"),
  )
  with_tool(() => expect_bad_input_mentioning(edited("high-street.json", original, changed), words))
}

test "there's no plan without stages, a list of conflicts, a file and a cycle" with scenarios {
  with_tool(() => {
    expect_bad_input(
      `{"cycle": 90, "movements": [], "conflicts": [], "stages": []}`,
      "there are no stages",
    )
    expect_bad_input_mentioning(`{"cycle": 90, "movements": [], "stages": []}`, "conflicts")
    expect run_command("missing.json").exit_code == 2
    expect run_command("site.json --cycle 0").exit_code == 2
  })
}

test "an empty list of intergreens changes nothing" with scenarios {
  input = edited("high-street.json", `"stages"`, `"intergreens": [], "stages"`)
  with_tool(() => {
    expect run_command("-", input: input) == CommandResult { stdout: example("high-street.txt") }
  })
}

test "a cycle that's too short for an intergreen is refused" with scenarios {
  input = example("early-cut-off.json")
  with_tool(() => {
    expect run_command("- --cycle 41", input: input) == CommandResult {
      exit_code: 1,
      stderr: "greens: the minimums don't fit in 41 s: they require a cycle of 42 s\n",
    }

    expect run_command("- --cycle 42", input: input).exit_code == 0
  })
}

test "each mistake in a list of intergreens is told in words" with scenarios {
  (entry, message) = each(
    (`{"from": "Main", "to": "Wlak", "seconds": 5}`, `there is no movement named "Wlak"`),
    (`{"from": "Main", "to": "Main", "seconds": 5}`, `"Main" is said to conflict with itself`),
    (
      `{"from": "Main", "to": "Side", "seconds": 5}`,
      `the intergreen from "Main" to "Side" is given twice`,
    ),
    (
      `{"from": "Side", "to": "Walk", "seconds": 0}`,
      `"Side" and "Walk" conflict, but both run in stage "B"`,
    ),
  )
  input = edited("two-stages.json", `"seconds": 4}`, `"seconds": 4}, ` + entry)
  with_tool(() => expect_bad_input(input, message))
}

test "each mistake in a clearance is told in words" with scenarios {
  with_tool(() => {
    expect_bad_input(
      edited("two-stages.json", `["Main"]`, `["Main"], "clearance": 6`),
      `stage "A" needs a clearance of 7 s, for the intergreen from "Main" to "Walk"`,
    )
    expect_bad_input(
      edited("two-stages.json", ",\n    " + `{"from": "Walk", "to": "Main", "seconds": 4}`, ""),
      `a clearance is left out, but there is no intergreen from "Walk" to "Main"`,
    )
    expect_bad_input_mentioning(
      edited("high-street.json", `, "clearance": 6`, ""),
      `stage "Mill Lane" has no clearance`,
    )
  })
}

test "an intergreen is whole seconds up to an hour, and a null isn't taken as left out"
    with scenarios {
  with_tool(() => {
    for seconds in ["-1", "3601"] {
      expect_bad_input(
        edited("two-stages.json", `"seconds": 5`, `"seconds": ` + seconds),
        `"intergreens[0].seconds": must be 0 to 3600`,
      )
    }

    expect_bad_input(
      edited("two-stages.json", `"seconds": 5`, `"seconds": 4.5`),
      `"intergreens[0].seconds": must be a whole number`,
    )
    expect_bad_input(
      edited("two-stages.json", `["Main"]`, `["Main"], "clearance": null`),
      `"stages[0].clearance": is null`,
    )
    expect_bad_input_mentioning(
      edited("high-street.json", `"stages"`, `"intergreens": null, "stages"`),
      "intergreens",
    )
  })
}

test "a maximum is whole seconds, from 1 to an hour" with scenarios {
  (maximum, message) = each(
    ("0", "must be 1 to 3600"),
    ("-1", "must be 1 to 3600"),
    ("3601", "must be 1 to 3600"),
    ("40.5", "must be a whole number"),
    (`"40"`, "must be a whole number"),
    ("true", "must be a whole number"),
    ("null", "is null"),
  )
  input = with_maximums("two-stages.json", [("A", maximum)])
  with_tool(() => expect_bad_input(input, "\"stages[0].maximum\": {message}"))
}

test "maximums that can't be kept are refused in words" with scenarios {
  with_tool(() => {
    expect_bad_input(
      with_maximums("early-cut-off.json", [("B", "10")]),
      `"Walk" needs 17 s of green, but the maximum of stage "B" allows only 10 s`,
    )
    expect_bad_input(
      with_maximums("early-cut-off.json", [("C", "7")]),
      `the intergreen from "Walk" to "Main" needs 12 s, `
        + `but the maximum of stage "C" allows only 11 s`,
    )
    expect_bad_cycle(
      with_maximums("early-cut-off.json", [("A", "40"), ("B", "20"), ("C", "10")]),
      "the maximums don't fill 90 s: they allow a cycle of at most 80 s",
    )
  })
}

test "a green that wraps is refused with its stages in the order that it runs" with scenarios {
  input = `
    {
      "cycle": 90,
      "movements": [
        {"name": "Main", "type": "car", "count": 500, "lane_capacity": 1800},
        {"name": "Walk", "type": "pedestrian", "length": 12}
      ],
      "conflicts": [["Main", "Walk"]],
      "stages": [
        {"name": "A", "movements": ["Walk"], "clearance": 5, "maximum": 6},
        {"name": "B", "movements": ["Main"], "clearance": 5},
        {"name": "C", "movements": ["Walk"], "clearance": 5, "maximum": 5}
      ]
    }
    `
  with_tool(() => {
    expect_bad_input(
      input,
      `"Walk" needs 17 s of green, but the maximums of stages "C", "A" allow only 16 s`,
    )
  })
}

test "a cycle that's one second more than the maximums fill is refused" with scenarios {
  input = `
    {
      "cycle": 71,
      "movements": [
        {"name": "Main", "type": "car", "count": 900, "lane_capacity": 1800},
        {"name": "Side", "type": "car", "count": 300, "lane_capacity": 1800}
      ],
      "conflicts": [["Main", "Side"]],
      "stages": [
        {"name": "A", "movements": ["Main"], "clearance": 5, "maximum": 40},
        {"name": "B", "movements": ["Side"], "clearance": 5, "maximum": 20}
      ]
    }
    `
  with_tool(() => {
    expect_bad_cycle(input, "the maximums don't fill 71 s: they allow a cycle of at most 70 s")
  })
}

test "a maximum on a stage that two crossings share lengthens the required cycle" with scenarios {
  input = `
    {
      "cycle": 45,
      "movements": [
        {"name": "North", "type": "pedestrian", "length": 27.6},
        {"name": "South", "type": "pedestrian", "length": 27.6}
      ],
      "conflicts": [],
      "stages": [
        {"name": "A", "movements": ["North"], "clearance": 5},
        {"name": "B", "movements": ["North", "South"], "clearance": 5, "maximum": 10},
        {"name": "C", "movements": ["South"], "clearance": 5}
      ]
    }
    `
  with_tool(() => {
    expect_bad_cycle(input, "the minimums don't fit in 45 s: they require a cycle of 55 s")
  })
}

test "a maximum that isn't reached leaves no mark" with scenarios {
  input = edited("busy-road.json", `"maximum": 50`, `"maximum": ` + each("61", "3600"))
  printed = """
    Cycle 90 s: 80 s of green and 10 s of clearance

    Stage  Start  Green  Clearance
    A          0     60          5
    B         65     20          5

    Movement  Type        When   Green  Minimum  Load
    Main      car         0-60      60        7   75%
    Side      car         65-85     20        7   75%
    Walk      pedestrian  65-85     20       17
    """
  with_tool(() => {
    expect run_command("-", input: input) == CommandResult { stdout: "{printed}\n" }
  })
}

test "a bus whose stage is already at its maximum has no room" with scenarios {
  input = with_maximums("early-cut-off.json", [("A", "50")])
  printed = """
    Cycle 100 s: 90 s of green and 10 s of clearance

    Stage  Start  Green  Clearance
    A          0     50          6  at maximum
    B         56     32          0
    C         88      8          4

    Movement  Type        When   Green  Minimum  Load
    Main      car         0-50      50        7   78%
    Side      car         56-96     40        7   63%
    Bus       bus         0-50      50        7    7%
    Walk      pedestrian  56-88     32       17

    From  To    Needs  Gets
    Main  Side      5     6
    Side  Main      4     4  tight
    Bus   Side      5     6
    Side  Bus       4     4  tight
    Main  Walk      5     6
    Walk  Main     12    12  tight
    Bus   Walk      5     6
    Walk  Bus       9    12

    Extending Bus by 10 s: there is no room
    """
  with_tool(() => {
    expect run_command("- --cycle 100", input: input) == CommandResult { stdout: "{printed}\n" }
  })
}
