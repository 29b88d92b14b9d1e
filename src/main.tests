// These tests run the real main on a simulated machine. Those that only give it commands and read
// its answers are in transcripts/, by subject.
import server/scenarios { CommandResult, run_command, start_command }

const flood: [u8] = embed "../examples/flood.txt"
const flood_output: [u8] = embed "../examples/flood.out"

fn with_tool(scene: fn()) {
  scenarios.run(main, autostart: false, files: [("flood.txt", flood.utf8_lossy())], scene)
}

fn run_lines(lines: [Str]) -> CommandResult { run_command("run", input: lines.join("\n")) }

const answer_mark = "=> "

// A transcript is a script in which each command is followed by all its answers, marked with =>.
pub fn expect_transcript(transcript: Str) {
  lines = transcript.lines()
  commands = lines.filter(line => not line.starts_with(answer_mark))

  // What main prints doesn't show which command gave each answer, so a session checks that.
  var session = Session.new(1), played = List<Text>()
  for command in commands {
    played.push(command)
    for answer in session.run_line(command) { played.push("{answer_mark}{answer}") }
  }

  expect played.join("\n") == transcript
  stdout = lines.filter_map(line => "{try line.strip_prefix(answer_mark)}\n").join("")
  with_tool(() => { expect run_lines(commands) == CommandResult { stdout } })
}

test "the example prints what's kept beside it" with scenarios {
  with_tool(() => {
    expect run_command("run flood.txt") == CommandResult { stdout: flood_output.utf8_lossy() }
  })
}

test "single quotes don't keep words together in a staff command" with scenarios {
  with_tool(() => {
    result =
      run_lines(["shelters n", "n: register name=Bo", "n: register name='Ana Silva'", "n: groups"])
    expect result.exit_code == 2 and result.stderr.contains("line 3")
    expect result.stdout.lines() == ["n: registered n-1"]
  })
}

test "a partition replaces the one before it" with scenarios {
  with_tool(() => {
    result = run_lines([
      "shelters a b c",
      "partition a / b",
      "partition c",
      "a: register name=Ana",
      "settle",
      "b: groups",
      "c: groups",
    ])
    expect result.exit_code == 0 and result.stderr == ""
    expect result.stdout.lines()
      == ["a: registered a-1", `b: group a-1: a-1 "Ana"`, "c: no registrations"]
  })
}

test "a fourth part is as separate as the first three" with scenarios {
  with_tool(() => {
    result = run_lines([
      "shelters a b c d",
      "partition a / b / c / d",
      "c: register name=Ana",
      "wait 50",
      "d: groups",
      "heal",
      "settle",
      "d: groups",
    ])
    expect result.exit_code == 0 and result.stderr == ""
    expect result.stdout.lines()
      == ["c: registered c-1", "d: no registrations", `d: group c-1: c-1 "Ana"`]
  })
}

test "accept leaves a set that would join denied people, and goes on" with scenarios {
  with_tool(() => {
    result = run_lines([
      "shelters n",
      `n: register name="Ana Silva" born=1980-02-01 phone=555-0199`,
      `n: register name="Ana Silva" born=1980-02-01 phone=555-0199`,
      `n: register name="Ana Silva" born=1980-02-01 phone=555-0199`,
      `n: register name="Bao Tran" born=1971-05-06 phone=555-0101`,
      `n: register name="Bao Tran" born=1971-05-06 phone=555-0101`,
      "n: deny n-2 n-3 cousins",
      "n: accept",
      "n: review",
      "n: accept",
    ])
    expect result.exit_code == 0 and result.stderr == ""
    expect result.stdout.lines() == [
      "n: registered n-1",
      "n: registered n-2",
      "n: registered n-3",
      "n: registered n-4",
      "n: registered n-5",
      "n: denial n-6 says n-2 != n-3",
      "n: left to staff: n-1, n-2, n-3 (denial n-6)",
      "n: claim n-7 says n-4 = n-5",
      `n: maybe n-1 "Ana Silva" = n-2 "Ana Silva" (name, born, phone)`,
      `n: maybe n-1 "Ana Silva" = n-3 "Ana Silva" (name, born, phone)`,
      "n: left to staff: n-1, n-2, n-3 (denial n-6)",
    ]
  })
}

test "accept claims neither match for someone who agrees with both of two twins" with scenarios {
  with_tool(() => {
    result = run_lines([
      "shelters n",
      `n: register name="Maria Silva" born=2015-06-07 phone=555-0101`,
      `n: register name="Mario Silva" born=2015-06-07 phone=555-0101`,
      `n: register name="Mario Silva" born=2015-06-07 phone=555-0101`,
      "n: deny n-1 n-2",
      "n: accept",
      "n: review",
      "n: claim n-2 n-3",
      "n: accept",
      "n: groups",
    ])
    expect result.exit_code == 0 and result.stderr == ""
    expect result.stdout.lines() == [
      "n: registered n-1",
      "n: registered n-2",
      "n: registered n-3",
      "n: denial n-4 says n-1 != n-2",
      "n: left to staff: n-1, n-2, n-3 (denial n-4)",
      `n: maybe n-1 "Maria Silva" = n-3 "Mario Silva" (name, born, phone)`,
      `n: maybe n-2 "Mario Silva" = n-3 "Mario Silva" (name, born, phone)`,
      "n: claim n-5 says n-2 = n-3",
      "n: nothing to accept",
      `n: group n-1: n-1 "Maria Silva"`,
      `n: group n-2: n-2 "Mario Silva", n-3 "Mario Silva"`,
    ]
  })
}

test "accept leaves apart two people whose claim was retracted, at any shelter" with scenarios {
  with_tool(() => {
    result = run_lines([
      "shelters n s",
      `n: register name="Bao Tran" born=1971 phone=555-0103`,
      `n: register name="Bao Tran" born=1971 phone=555-0103`,
      "n: accept",
      "settle",
      "s: retract n-3",
      "s: accept",
      `s: register name="Bao Tran" born=1971 phone=555-0103`,
      "settle",
      "restart n",
      "n: accept",
      "n: claim n-1 n-2 she came back to the desk",
      "n: accept",
    ])
    expect result.exit_code == 0 and result.stderr == ""
    expect result.stdout.lines() == [
      "n: registered n-1",
      "n: registered n-2",
      "n: claim n-3 says n-1 = n-2",
      "s: s-1 retracts n-3; n-1 and n-2 are now in separate groups",
      "s: left to staff: n-1, n-2 (retracted claim n-3)",
      "s: registered s-2",
      "n: left to staff: n-1, n-2, s-2 (retracted claim n-3)",
      "n: claim n-4 says n-1 = n-2",
      "n: claim n-5 says n-1 = s-2",
    ]
  })
}

test "a set that's left is answered in its place, with its first denial or else retracted claim"
    with scenarios {
  with_tool(() => {
    result = run_lines([
      "shelters n s",
      `n: register name="Ana Silva" born=1980 phone=555-0199`,
      `n: register name="Lena Moss" born=1990 phone=555-0102`,
      `n: register name="Bao Tran" born=1971 phone=555-0103`,
      `n: register name="Lena Ross" born=1990 phone=555-0102`,
      `s: register name="Ana Silva" born=1980 phone=555-0199`,
      `s: register name="Lina Ross" born=1990 phone=555-0102`,
      `s: register name="Bao Tran" born=1971 phone=555-0103`,
      `s: register name="Lina Rose" born=1990 phone=555-0102`,
      "settle",
      "n: claim n-2 n-4",
      "n: retract n-5",
      "s: deny n-2 s-4",
      "n: deny s-4 n-2",
      "n: deny n-1 n-3",
      "settle",
      "n: accept",
      "n: retract n-7",
      "n: retract s-5",
      "n: accept",
    ])
    expect result.exit_code == 0 and result.stderr == ""
    expect result.stdout.lines() == [
      "n: registered n-1",
      "n: registered n-2",
      "n: registered n-3",
      "n: registered n-4",
      "s: registered s-1",
      "s: registered s-2",
      "s: registered s-3",
      "s: registered s-4",
      "n: claim n-5 says n-2 = n-4",
      "n: n-6 retracts n-5; n-2 and n-4 are now in separate groups",
      "s: denial s-5 says n-2 != s-4",
      "n: denial n-7 says s-4 != n-2",
      "n: denial n-8 says n-1 != n-3",
      "n: claim n-9 says n-1 = s-1",
      "n: left to staff: n-2, n-4, s-2, s-4 (denial n-7)",
      "n: claim n-10 says n-3 = s-3",
      "n: n-11 retracts n-7",
      "n: n-12 retracts s-5",
      "n: left to staff: n-2, n-4, s-2, s-4 (retracted claim n-5)",
    ]
  })
}

test "accept leaves a set of more than five registrations to staff" with scenarios {
  with_tool(() => {
    result = run_lines([
      "shelters n",
      "n: register name=Unknown born=1900-01-01 phone=000",
      "n: register name=Unknown born=1900-01-01 phone=000",
      "n: register name=Unknown born=1900-01-01 phone=000",
      "n: register name=Unknown born=1900-01-01 phone=000",
      "n: register name=Unknown born=1900-01-01 phone=000",
      "n: register name=Unknown born=1900-01-01 phone=000",
      "n: accept",
      "n: claim n-1 n-2",
      "n: claim n-2 n-3",
      "n: claim n-4 n-5",
      "n: accept",
      `n: correct n-6 name="Ana Silva"`,
      "n: accept",
    ])
    expect result.exit_code == 0 and result.stderr == ""
    expect result.stdout.lines() == [
      "n: registered n-1",
      "n: registered n-2",
      "n: registered n-3",
      "n: registered n-4",
      "n: registered n-5",
      "n: registered n-6",
      "n: left to staff: n-1, n-2, n-3, n-4, n-5, n-6 (6 registrations)",
      "n: claim n-7 says n-1 = n-2",
      "n: claim n-8 says n-2 = n-3",
      "n: claim n-9 says n-4 = n-5",
      "n: left to staff: n-1, n-4, n-6 (6 registrations)",
      "n: n-10 corrects the name of n-6",
      "n: claim n-11 says n-1 = n-4",
    ]
  })
}

test "the status shows a shelter that's down" with scenarios {
  with_tool(() => {
    expect run_lines(["shelters a b", "crash a", "status"]).stdout.lines() == [
      "tick 0: 0 sent, 0 repeated, 0 lost, 0 arrived, 1 crash",
      "a: down",
      "b: 0 changes, 0 groups",
      "the running shelters show the same groups",
    ]
  })
}

test "the status tells different groups apart, even if there are as many of them" with scenarios {
  with_tool(() => {
    result = run_lines([
      "shelters a b",
      "a: register name=Ana",
      "a: register name=Bo",
      "a: register name=Cy",
      "settle",
      "a: claim a-1 a-3",
      "b: claim a-2 a-3",
      "status",
    ])
    expect result.stdout.lines().last_items(3) == [
      "a: 4 changes, 2 groups",
      "b: 4 changes, 2 groups",
      "the running shelters show different groups",
    ]
  })
}

test "a crash or a restart cancels a power cut that hasn't happened yet" with scenarios {
  with_tool(() => {
    before = each("crash a", "# It's still running.")
    lines = ["shelters a", "crash a saving", before, "restart a", "a: register name=Ana"]
    expect run_lines(lines) == CommandResult { stdout: "a: registered a-1\n" }
  })
}

fn failure(exit_code: u8, message: Str) -> CommandResult {
  CommandResult { exit_code, stderr: "evacuees: {message}\n" }
}

test "a mistake stops a script, and so does a network that can't settle" with scenarios {
  with_tool(() => {
    expect run_lines(["status"]) == failure(2, "line 1: begin with: shelters NAME...")
    expect run_lines(["shelters a", "crash b", "status"])
      == failure(2, "line 2: no shelter is called b")
    expect run_lines(["shelters a", "shelters b"])
      == failure(2, "line 2: the shelters have already been named")
    expect run_command("run", input: [0xff]) == failure(2, "line 1: it isn't UTF-8")
    expect run_command("run x") == failure(2, `"x": no such file or folder`)
    expect run_lines(["shelters a b", "network loss=100", "a: register name=Ana", "settle 20"])
      == CommandResult {
        ..failure(1, "line 4: not settled after 20 ticks"),
        stdout: "a: registered a-1\n",
      }
  })
}

test "at a terminal, the session goes on after a mistake" with scenarios {
  with_tool(() => {
    result = run_command("run", input: "status\nshelters a\na: groups\n", has_terminal: true)
    expect result.exit_code == 0 and result.stdout.contains("a: no registrations")
  })
}

type FewShelters = Int where 1 <= it <= 6

test "a drill ends in agreement, and replays as a script" (seed: u32, shelters: FewShelters)
    with scenarios {
  with_tool(() => {
    drilled = run_command("drill --seed {seed} --shelters {shelters} --steps 60")
    expect drilled.exit_code == 0
    answers = drilled.stdout.lines().filter_map(line => line.strip_prefix("#   "))
    expect answers.last_where(line => line.starts_with("the running"))
      == "the running shelters show the same groups"
    expect run_command("run --seed {seed}", input: drilled.stdout).stdout.lines() == answers
  })
}

test "a drill needs a shelter" with scenarios {
  with_tool(() => { expect run_command("drill --shelters 0").exit_code == 2 })
}

test "a reader that goes away ends the tool with 141" with scenarios {
  with_tool(() => {
    process = start_command("run flood.txt")
    process.close_output()
    expect process.wait_for_exit(1m) == 141
  })
}
