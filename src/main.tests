// These tests run the real main on a simulated machine.
import server/scenarios { CommandResult, run_command, start_command, write_file }
import ./fixtures

const house = """
  layer pit
  layer floor over pit
  sample P1 in pit: 2500 BCE +- 40
  sample F1 in floor: 2520 BCE +- 30, 2440 BCE +- 20
  phase Camp: pit
  phase House: floor
  """

fn with_tool(scene: fn()) {
  scenarios.run(main, autostart: false, files: [("house", house)], scene)
}

test "a replay prints the same whole years every time, in order" with scenarios {
  with_tool(() => {
    replayed = run_command("replay house 7 --discard 2 --keep 10")
    lines = replayed.stdout.lines()
    expect replayed.exit_code == 0 and lines.size == 11 and lines[0] == "P1\tF1"
    for line in lines[1..] {
      years = line.split('\t').filter_map(cell => cell.to_int())
      expect years.size == 2 and -2700 < years[0] <= years[1] < -2300
    }

    expect run_command("replay - 7 --discard 2 --keep 10", input: house) == replayed
  })
}

// The phases are listed from the top down, and the roof is in neither.
fn bounded_house() -> Text {
  "layer pit\nlayer floor over pit\nlayer roof over floor\nsample R in roof: 2450 BCE +- 40\n"
    + "bounded phase Brick house: floor\nphase All: pit floor\nbounded phase Camp: pit\n"
    + fixtures.five_samples_each(["floor", "pit"], "2500 BCE +- 40")
}

test "a replay has each bounded phase's start and end, after the samples" with scenarios {
  with_tool(() => {
    lines = run_command(
      "replay - 7 --discard 0 --keep 50 --sweeps 2",
      input: bounded_house(),
    ).stdout.lines()
    expect lines.size == 51
    expect lines[0]
      == "pit0\tpit1\tpit2\tpit3\tpit4\tfloor0\tfloor1\tfloor2\tfloor3\tfloor4\tR"
        + "\tstart of Brick house\tend of Brick house\tstart of Camp\tend of Camp"
    for line in lines[1..] {
      years = line.split('\t').filter_map(cell => cell.to_int())
      expect years.size == 15 and years[14] <= years[11] and years[12] <= years[10]
      expect years[..5].all(year => years[13] <= year <= years[14])
      expect years[5..10].all(year => years[11] <= year <= years[12])
    }
  })
}

test "the report's range can be worked out by replaying the seeds that it names" with scenarios {
  with_tool(() => {
    schedule = "--discard 2 --keep 40 --sweeps 5"
    dated = run_command("date house --seed 9 --chains 2 {schedule}")
    expect dated.exit_code == 0 and dated.stdout.contains("(seeds 9000000 to 9000001, {schedule})")

    var pit_years = List<Int>()
    for seed in [9_000_000, 9_000_001] {
      replayed = run_command("replay house {seed} {schedule}")
      pit_years += replayed.stdout.lines().filter_map(line => line.cut('\t').0.to_int())
    }

    pit_years.sort()
    range = "{-pit_years[1]}-{-pit_years[77]} BCE"
    expect dated.stdout.contains("\nCamp   {range}  {range}")
  })
}

test "a phase is marked until its chains have run long enough to agree" with scenarios {
  with_tool(() => {
    hasty = run_command("date house --chains 32 --discard 0 --keep 4 --sweeps 1").stdout
    expect hasty.lines().any(line => line.starts_with("Camp ") and line.ends_with("BCE  UNSETTLED"))
    patient = run_command("date house --chains 32 --discard 20 --keep 100").stdout
    expect not patient.contains("UNSETTLED")
      and patient.ends_with("No sample disagrees with its layer.\n")
  })
}

test "the advice says so if both extremes are in one chain" with scenarios {
  camp = """
    layer pit
    layer floor over pit
    sample P in pit: 2500 BCE +- 40
    sample F in floor: 2480 BCE +- 40
    phase Camp: pit
    phase House: floor
    """
  command = "date - --chains 2 --seed 3 --discard 10 --keep 20 --sweeps 4"
  with_tool(() => {
    dated = run_command(command, input: camp)
    expect dated.exit_code == 0 and dated.stdout == """
      95% ranges from 2 chains (seeds 3000000 to 3000001, --discard 10 --keep 20 --sweeps 4)

      Phase  Start          End
      Camp   2580-2467 BCE  2580-2467 BCE  UNSETTLED
      House  2555-2419 BCE  2555-2419 BCE  UNSETTLED

      Between  And    Gap
      Camp     House  7-95 years  UNSETTLED

      Sample  Layer  Alone          In order       Agreement
      P       pit    2578-2422 BCE  2580-2467 BCE  102%       UNSETTLED
      F       floor  2558-2402 BCE  2555-2419 BCE  114%       UNSETTLED

      No sample disagrees with its layer.

      Don't rely on what's UNSETTLED. Try more --sweeps, or leave out a sample that disagrees.
        Camp: the chains disagree about its start (R-hat 1.39), most of all 3000001 and 3000000
        House: the chains disagree about its start (R-hat 1.19), most of all the two halves of 3000001

      """

    tabled = run_command("{command} --table", input: camp)
    expect tabled.stderr.ends_with("most of all the two halves of 3000001\n\n")
    expect tabled.exit_code == 0 and tabled.stdout == """
      what\tname\twith\tfrom\tto
      start\tCamp\t\t-2580\t-2467
      end\tCamp\t\t-2580\t-2467
      start\tHouse\t\t-2555\t-2419
      end\tHouse\t\t-2555\t-2419
      gap\tCamp\tHouse\t7\t95
      alone\tP\tpit\t-2578\t-2422
      in order\tP\tpit\t-2580\t-2467
      alone\tF\tfloor\t-2558\t-2402
      in order\tF\tfloor\t-2555\t-2419

      """
  })
}

test "phases that may be of one date don't get a definite gap" with scenarios {
  twins = """
    layer mound-floor
    layer town-floor
    sample A in mound-floor: 2500 BCE +- 100
    sample B in town-floor: 2500 BCE +- 100
    phase Citadel: mound-floor
    phase Lower town: town-floor
    """
  with_tool(() => {
    lines = run_command("date - --chains 32 --discard 20 --keep 100", input: twins).stdout.lines()
    expect lines[7].starts_with("Citadel  Lower town  up to 3")
    expect lines[7].ends_with(" years either way round")
  })
}

test "a vague date doesn't hide a stray" with scenarios {
  pit = """
    layer pit
    sample A in pit: 2500 BCE +- 30
    sample B in pit: 2510 BCE +- 30
    sample C in pit: 2490 BCE +- 30
    sample D in pit: 2500 BCE +- 30
    sample V in pit: 2750 BCE +- 150
    sample X in pit: 3050 BCE +- 30
    """
  with_tool(() => {
    dated = run_command("date - --chains 32 --discard 20 --keep 100", input: pit)
    expect dated.exit_code == 0
    expect dated.stdout.lines().last_items(2) == [
      "Samples that disagree with their layer:",
      "  X shares no years with most of the samples in pit",
    ]
  })
}

test "a table's warnings go to standard error, and leave its rows as they are" with scenarios {
  with_tool(() => {
    hasty = run_command("date house --table --chains 32 --discard 0 --keep 4 --sweeps 1")
    expect hasty.exit_code == 0 and hasty.stderr.contains("\nPhase Camp is UNSETTLED\n")

    patiently = "--table --chains 32 --discard 20 --keep 100"
    stray = run_command("date - {patiently}", input: house.replace("2500 BCE", "2300 BCE"))
    expect stray.exit_code == 0 and stray.stderr.contains("\n  P1 is too young for pit\n")

    sound = run_command("date house {patiently}")
    expect sound.exit_code == 0 and sound.stderr == ""
    for lines in [hasty.stdout.lines(), stray.stdout.lines(), sound.stdout.lines()] {
      expect lines.size == 10 and lines.all(line => line.count("\t") == 4)
    }
  })
}

test "the help shows --table, which is a wrong option for a replay" with scenarios {
  with_tool(() => {
    expect run_command(each("--help", "date --help")).stdout.contains("--table")

    replayed = run_command("replay house 1000042 --table")
    expect replayed.exit_code == 2 and replayed.stdout == "" and replayed.stderr.contains("--table")
  })
}

fn expect_output(command: Str, file: Str, stdout: Str) {
  with_tool(() => {
    expect run_command(command, input: file) == CommandResult { stdout }
  })
}

test "years on each side of 1 BCE are read and reported, after a byte-order mark" with scenarios {
  file = """
    layer pit
    layer floor over pit
    layer roof over floor
    sample root in pit: 60 AD ± 40
    sample grain in floor: 10 BC±5
    sample beam in roof: 95 BCE +- 40
    phase House: floor roof
    """
  expect_output(
    "date - --chains 32 --discard 100 --keep 200",
    "\u{feff}{file}",
    """
      95% ranges from 32 chains (seeds 1000000 to 1000031, --discard 100 --keep 200 --sweeps 40)

      Phase  Start     End
      House  20-1 BCE  16 BCE-41 CE

      Sample  Layer  Alone          In order      Agreement
      root    pit    19 BCE-138 CE  64-6 BCE      17%
      grain   floor  20 BCE-1 CE    20-1 BCE      100%
      beam    roof   173-17 BCE     16 BCE-41 CE  8%

      Samples that disagree with their layer:
        beam is too old for roof
        root is too young for pit

      """,
  )
}

test "a seed's chain stays the same, and is printed from the bottom layer up" with scenarios {
  file = """
    layer floor over silt
    layer silt over pit
    layer pit
    sample F in floor: 2 CE +- 6 weight 1
    sample P1 in pit: 4 BCE +- 4 weight 3, 21 BCE +- 3 weight 1
    sample P2 in pit: 2 BCE +- 5 weight 1
    phase Camp: pit
    """
  expect_output("replay - 1000042 --discard 5 --keep 6 --sweeps 7", file, """
    P1\tP2\tF
    -8\t-4\t11
    -2\t-1\t13
    -4\t-7\t7
    -5\t-1\t3
    2\t-1\t5
    -8\t-7\t2

    """)
}

test "so does its chain with bounded phases, whose columns are as they're listed" with scenarios {
  file = """
    layer pit
    layer floor over pit
    sample P1 in pit: 2515 BCE +- 20
    sample P2 in pit: 2510 BCE +- 20
    sample P3 in pit: 2505 BCE +- 20
    sample P4 in pit: 2500 BCE +- 20
    sample P5 in pit: 2495 BCE +- 20
    sample F1 in floor: 2475 BCE +- 20
    sample F2 in floor: 2470 BCE +- 20
    sample F3 in floor: 2465 BCE +- 20
    sample F4 in floor: 2460 BCE +- 20
    sample F5 in floor: 2455 BCE +- 20
    bounded phase Brick house: floor
    phase All: pit floor
    bounded phase Camp: pit
    """
  expect_output("replay - 7 --discard 20 --keep 4 --sweeps 10", file, """
    P1\tP2\tP3\tP4\tP5\tF1\tF2\tF3\tF4\tF5\tstart of Brick house\tend of Brick house\tstart of Camp\tend of Camp
    -2508\t-2504\t-2504\t-2502\t-2510\t-2479\t-2480\t-2479\t-2480\t-2479\t-2480\t-2478\t-2515\t-2500
    -2507\t-2502\t-2507\t-2500\t-2501\t-2469\t-2472\t-2475\t-2474\t-2466\t-2475\t-2460\t-2508\t-2500
    -2522\t-2517\t-2514\t-2512\t-2517\t-2466\t-2470\t-2461\t-2476\t-2474\t-2476\t-2461\t-2522\t-2512
    -2519\t-2513\t-2516\t-2508\t-2514\t-2476\t-2467\t-2478\t-2474\t-2466\t-2478\t-2461\t-2521\t-2505

    """)
}

test "a site that's too long for narrow lanes has its strays named as a group" with scenarios {
  file = """
    layer cave
    layer pit over cave
    sample C in cave: 45000 BCE +- 900
    sample grain in pit: 2500 BCE +- 20
    sample shell in pit: 3100 BCE +- 20
    sample shell-again in pit: 3090 BCE +- 20
    sample bone in pit: 2470 BCE +- 20
    sample husk in pit: 2510 BCE +- 20
    phase Cave: cave
    phase Camp: pit
    """
  expect_output("date - --chains 32 --discard 100 --keep 200", file, """
    95% ranges from 32 chains (seeds 1000000 to 1000031, --discard 100 --keep 200 --sweeps 40)

    Phase  Start            End
    Cave   46803-43278 BCE  46803-43278 BCE
    Camp   3141-3075 BCE    2499-2431 BCE

    Between  And   Gap
    Cave     Camp  40172-43690 years

    Sample       Layer  Alone            In order         Agreement
    C            cave   46764-43236 BCE  46803-43278 BCE  100%
    grain        pit    2539-2461 BCE    2539-2461 BCE    99%
    shell        pit    3139-3061 BCE    3139-3061 BCE    99%
    shell-again  pit    3129-3051 BCE    3129-3050 BCE    99%
    bone         pit    2509-2431 BCE    2509-2431 BCE    99%
    husk         pit    2549-2471 BCE    2549-2472 BCE    100%

    Samples that disagree with their layer:
      shell-again is in a group that shares no years with the other samples in pit
      shell is in a group that shares no years with the other samples in pit

    """)
}

test "the advice says if a dispute is about a spread, or about one sample" with scenarios {
  file = """
    layer kiln
    layer well
    sample slag in kiln: 2500 BCE +- 1 weight 0.99, 2500 BCE +- 500 weight 0.01
    sample first in well: 40000 BCE +- 20
    sample needle in well: 30000 BCE +- 1, 2000 CE +- 1
    sample last in well: 3000 CE +- 20
    phase Kiln: kiln
    phase Well: well
    """
  expect_output("date - --chains 32 --discard 50 --keep 200 --sweeps 12", file, """
    95% ranges from 32 chains (seeds 1000000 to 1000031, --discard 50 --keep 200 --sweeps 12)

    Phase  Start            End
    Kiln   2885-2103 BCE    2885-2103 BCE  UNSETTLED
    Well   40039-39960 BCE  2960-3039 CE   UNSETTLED

    Between  And   Gap
    Kiln     Well  0-0 years  UNSETTLED

    Sample  Layer  Alone              In order           Agreement
    slag    kiln   2502-2498 BCE      2885-2103 BCE      89%        UNSETTLED
    first   well   40039-39961 BCE    40039-39960 BCE    99%
    needle  well   30002 BCE-2002 CE  30002 BCE-2002 CE  97%        UNSETTLED
    last    well   2961-3039 CE       2960-3039 CE       99%

    Samples that disagree with their layer:
      needle shares no years with the other samples in well
      first shares no years with the other samples in well
      last shares no years with the other samples in well

    Don't rely on what's UNSETTLED. Try more --sweeps, or leave out a sample that disagrees.
      Kiln: the chains disagree about the spread of its start (R-hat 1.11), most of all 1000015 and 1000006
      Well: the chains disagree about sample needle (R-hat 6.54), most of all 1000001 and 1000004

    """)
}

test "circular orderings are refused with the loop spelled out" with scenarios {
  with_tool(() => {
    expect run_command(
      each("date -", "date - --table", "replay - 7"),
      input: house.replace("layer pit", "layer pit over floor"),
    )
      == CommandResult {
        exit_code: 1,
        stderr: "strata: the orderings are circular: pit over floor over pit\n",
      }
  })
}

fn expect_refusal(command: Str, file: Str, message: Str) {
  expect run_command(command, input: file)
    == CommandResult { exit_code: 1, stderr: "strata: {message}\n" }
}

test "a # that may be part of a name is refused, and any other starts a comment" with scenarios {
  problem = "a name can't have a `#`, and a comment needs a space on each side of it"
  lettered = """
    layer pit
    layer silt #A over pit
    layer floor over silt #A
    sample P in pit: 2100 BCE +- 30
    sample F in floor: 2500 BCE +- 30
    """
  doubled = """
    #Trench 4
    layer pit # cut into bedrock
    sample P in pit: 2500 BCE +- 30
    sample Q in pit: 2480 BCE +- 30 ## a beam
    """
  commented = "#Trench #4\n  ##2\nlayer pit #\nlayer floor over pit\t#\tswept\n"
    + "sample P in pit: 2560 BCE +- 3 # see #A and C#\r\nsample F in floor: 2500 BCE +- 3 #\r\n"
  with_tool(() => {
    expect_refusal("date -", lettered, "line 2: {problem}")
    expect_refusal("replay - 1000000", doubled, "line 4: {problem}")
    expect run_command("date - --table", input: commented) == CommandResult {
      stdout: """
        what\tname\twith\tfrom\tto
        alone\tP\tpit\t-2566\t-2554
        in order\tP\tpit\t-2566\t-2554
        alone\tF\tfloor\t-2506\t-2494
        in order\tF\tfloor\t-2506\t-2494

        """,
    }
  })
}

test "a bounded phase is refused if it's small or shares a layer, but a loop comes first"
    with scenarios {
  small = """
    layer pit
    layer floor over pit
    sample P1 in pit: 2500 BCE +- 30
    sample P2 in pit: 2490 BCE +- 30
    sample P3 in pit: 2480 BCE +- 30
    sample F1 in floor: 2400 BCE +- 30
    bounded phase First camp: pit floor pit
    """
  sharing = "layer pit\nlayer ash over pit\nlayer floor over ash\n"
    + List.filled_by(5, i => "sample P{i + 1} in pit: {2500 - 10 * i} BCE +- 30\n").join("")
    + List.filled_by(5, i => "sample F{i + 1} in floor: {2400 - 10 * i} BCE +- 30\n").join("")
    + "bounded phase Camp: pit ash\nbounded phase House: ash floor\n"
  circular = """
    bounded phase Camp: pit
    layer pit over floor
    layer ash over pit
    layer floor over ash
    sample P1 in pit: 2500 BCE +- 30
    sample P2 in pit: 2490 BCE +- 30
    """
  with_tool(() => {
    command = each("date -", "date - --table", "replay - 1000000")
    expect_refusal(command, small, "line 7: bounded phase First camp needs at least 5 samples")
    expect_refusal(command, sharing, "line 15: layer ash is already in bounded phase Camp")
    expect_refusal(
      command,
      circular,
      "the orderings are circular: pit over floor over ash over pit",
    )
  })
}

test "a line that can't be read is refused before a wrong name, and that before a loop"
    with scenarios {
  with_tool(() => {
    expect_refusal(
      "date -",
      "layer pit\nsample P in pit: 2500 BCE +- 30\nbounded phase Camp pit\n",
      "line 3: expected `bounded phase NAME: LAYER...`",
    )
    expect_refusal(
      "date -",
      "layer pit over rock\nsample P in pit: 4000 BP +- 30\n",
      "line 2: 4000 BP isn't a year from 60000 BCE to 5000 CE",
    )
    expect_refusal(
      "date -",
      "layer pit over floor\nlayer floor over pit\nsample P in pit: 2500 BCE +- 30\nphase Camp: pit flor\n",
      "line 4: there's no layer flor",
    )
  })
}

test "a file that can't be used is reported" with scenarios {
  with_tool(() => {
    write_file("latin-1", [u8(0xb1)])
    expect run_command("replay latin-1 7")
      == CommandResult { exit_code: 1, stderr: "strata: the file isn't UTF-8 text\n" }
    expect run_command("replay x 7")
      == CommandResult { exit_code: 2, stderr: "strata: \"x\": no such file or folder\n" }
  })
}

test "an option outside its range is refused" with scenarios {
  with_tool(() => {
    for option in ["--keep 5", "--keep 2", "--sweeps 0", "--discard -1"] {
      expect run_command("replay house 7 {option}").exit_code == 2
    }

    expect run_command("date house --chains 1").exit_code == 2
    expect run_command("--help").stdout.contains("usage")
  })
}

test "a reader that goes away ends the tool with 141" with scenarios {
  with_tool(() => {
    process = start_command("replay house 7 --sweeps 1")
    process.close_output()
    expect process.wait_for_exit(1m) == 141
  })
}
