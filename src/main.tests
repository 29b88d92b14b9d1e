// These tests run the real main on a simulated machine. Those that only give it commands and read
// its answers are in transcripts/, by subject.
import server/scenarios { CommandResult, run_command, start_command }

const flood: [u8] = embed "../examples/flood.txt"
const flood_output: [u8] = embed "../examples/flood.out"
const readme: [u8] = embed "../README.md"

fn with_tool(scene: fn()) {
  scenarios.run(main, autostart: false, files: [("flood.txt", flood.utf8_lossy())], scene)
}

fn run_lines(lines: [Str]) -> CommandResult { run_command("run", input: lines.join("\n")) }

const answer_mark = "=> "

// A transcript is a script in which each command is followed by all its answers, marked with =>.
pub fn expect_transcript(transcript: Str) {
  lines = transcript.lines()
  commands = lines.filter(line => not line.starts_with(answer_mark))

  // What main prints doesn't show which command gave each answer, so a session checks that.
  var session = Session.new(1), played = List<Text>()
  for command in commands {
    played.push(command)
    for answer in session.run_line(command) { played.push("{answer_mark}{answer}") }
  }

  expect played.join("\n") == transcript
  stdout = lines.filter_map(line => "{try line.strip_prefix(answer_mark)}\n").join("")
  with_tool(() => { expect run_lines(commands) == CommandResult { stdout } })
}

test "the example prints what's kept beside it" with scenarios {
  with_tool(() => {
    expect run_command("run flood.txt") == CommandResult { stdout: flood_output.utf8_lossy() }
  })
}

// The text that follows the first opening, up to the next closing.
fn between(text: Str, opening: Str, closing: Str) -> Str {
  (text.cut_text(opening).1 else panic("{opening} is missing")).cut_text(closing).0
}

test "the script in README.md prints what's shown there" with scenarios {
  page = readme.utf8_lossy()
  (input, stdout) = (between(page, "run <<'END'\n", "END\n"), between(page, "```text\n", "```"))
  with_tool(() => {
    expect run_command("run", input: input) == CommandResult { stdout }
  })
}

fn failure(exit_code: u8, message: Str) -> CommandResult {
  CommandResult { exit_code, stderr: "evacuees: {message}\n" }
}

test "a mistake stops a script, and so does a network that can't settle" with scenarios {
  with_tool(() => {
    expect run_lines(["status"]) == failure(2, "line 1: begin with: shelters NAME...")
    expect run_lines(["shelters a", "crash b", "status"])
      == failure(2, "line 2: no shelter is called b")
    expect run_lines(["shelters a", "shelters b"])
      == failure(2, "line 2: the shelters have already been named")
    expect run_command("run", input: [0xff]) == failure(2, "line 1: it isn't UTF-8")
    expect run_command("run x") == failure(2, `"x": no such file or folder`)

    stuck: List<Str> = ["shelters a b", "network loss=100", "a: register name=Ana", "settle 20"]
    expect run_lines(each(stuck, stuck + ["a: groups"])) == CommandResult {
      ..failure(1, "line 4: not settled after 20 ticks"),
      stdout: "a: registered a-1\n",
    }
  })
}

test "single quotes don't keep words together in a staff command" with scenarios {
  with_tool(() => {
    result =
      run_lines(["shelters n", "n: register name=Bo", "n: register name='Ana Silva'", "n: groups"])
    expect result.exit_code == 2 and result.stderr.contains("line 3")
    expect result.stdout.lines() == ["n: registered n-1"]
  })
}

test "at a terminal, the session goes on after a mistake" with scenarios {
  with_tool(() => {
    result = run_command("run", input: "status\nshelters a\na: groups\n", has_terminal: true)
    expect result.exit_code == 0 and result.stdout.contains("a: no registrations")
  })
}

type FewShelters = Int where 1 <= it <= 6

test "a drill ends in agreement, and replays as a script" (seed: u32, shelters: FewShelters)
    with scenarios {
  with_tool(() => {
    drilled = run_command("drill --seed {seed} --shelters {shelters} --steps 60")
    expect drilled.exit_code == 0
    answers = drilled.stdout.lines().filter_map(line => line.strip_prefix("#   "))
    expect answers.last_where(line => line.starts_with("the running"))
      == "the running shelters show the same groups"
    expect run_command("run --seed {seed}", input: drilled.stdout).stdout.lines() == answers
  })
}

test "a drill needs a shelter" with scenarios {
  with_tool(() => { expect run_command("drill --shelters 0").exit_code == 2 })
}

test "a reader that goes away ends the tool with 141" with scenarios {
  with_tool(() => {
    process = start_command("run flood.txt")
    process.close_output()
    expect process.wait_for_exit(1m) == 141
  })
}
