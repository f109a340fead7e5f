// The command line, the files that it names, the verdict and the exit codes.
import server/scenarios { CommandResult, run_command, start_command, write_file }
import ./helpers { with_exercise }

test "run prints what the exercise prints" with scenarios {
  with_exercise("console.log('a', 1)\nconsole.log()", () => {
    expect run_command("run a.js") == CommandResult { stdout: "a 1\n\n" }
  })
}

test "an exercise that can't be read or run exits with 2" with scenarios {
  with_exercise("console.log('a')\nfetch('/users')", () => {
    expect run_command("run a.js") == CommandResult {
      exit_code: 2,
      stderr: "what-runs-next: a.js, line 2: `fetch` isn't declared, and isn't built in\n",
    }

    expect run_command("run b.js") == CommandResult {
      exit_code: 2,
      stderr: "what-runs-next: \"b.js\": no such file or folder\n",
    }

    write_file("b.js", [u8(0xFF)])
    expect run_command("run b.js").exit_code == 2
    expect run_command("").exit_code == 2
    expect run_command("--help").stdout.contains("usage")
  })
}

test "a reader that goes away ends the command with 141" with scenarios {
  with_exercise("console.log('a')", () => {
    process = start_command("run a.js")
    process.close_output()
    expect process.wait_for_exit(1m) == 141
  })
}

test "check accepts a right prediction from a file or from standard input" with scenarios {
  with_exercise(`setTimeout(() => console.log(" b ")); console.log("a\n\nc")`, () => {
    right = CommandResult {
      stdout: "Your prediction is right: 3 lines of output, in that order.\n",
    }

    write_file("guess", "a\r\nc\r\nb\r\n\r\n")
    expect run_command("check a.js guess") == right
    expect run_command("check a.js -", input: "a\nc\nb") == right
  })
}

test "a prediction is right despite a byte-order mark, spaces and an unhandled failure"
    with scenarios {
  exercise = `
    setTimeout(() => console.log("  سلام "), 5)
    console.log("a\n\nb")
    failingRequest("/ping", 9)
    `
  answer = `
    Your prediction is right: 3 lines of output, in that order.

    1 failure was left unhandled:
      Error: /ping failed
        It failed at 9 ms, on line 3: failingRequest("/ping", 9)
        Nothing handles the promise from line 3: failingRequest("/ping", 9)
    `
  with_exercise(exercise, () => {
    write_file("guess.txt", "\u{FEFF}a\r\n b \r\n\r\nسلام\r\n")
    expect run_command("check a.js guess.txt") == CommandResult { stdout: "{answer}\n" }
  })
}

fn first_paragraph(result: CommandResult) -> Text { result.stdout.cut_text("\n\n").0.trim() }

test "check shows the first difference, even if that's a missing or an extra line" with scenarios {
  with_exercise(`setTimeout(() => console.log("b")); console.log("a")`, () => {
    swapped = run_command("check a.js -", input: "b\na")
    expect swapped.exit_code == 1 and first_paragraph(swapped) == `
      The first difference is at line 1 of the output.
        You predicted: "b"
        It printed:    "a"
      `

    short = run_command("check a.js -", input: "a")
    expect short.exit_code == 1 and first_paragraph(short) == `
      The first difference is at line 2 of the output, after "a".
        You predicted: nothing more
        It printed:    "b"
      `

    long = run_command("check a.js -", input: "a\nb\nc")
    expect long.exit_code == 1 and first_paragraph(long) == `
      The first difference is at line 3 of the output, after "b".
        You predicted: "c"
        It printed:    nothing more
      `
  })
}

test "a prediction that can't be read exits with 2" with scenarios {
  with_exercise("", () => {
    expect run_command("check a.js guess").exit_code == 2
    write_file("guess", [u8(0xFF)])
    expect run_command("check a.js guess")
      == CommandResult { exit_code: 2, stderr: "what-runs-next: the prediction isn't UTF-8 text\n" }
  })
}

test "--until takes a number of any size" with scenarios {
  with_exercise("failingRequest('/a', 2147483647)", () => {
    expect run_command("trace a.js --until {"9".repeat(30)}") == run_command("trace a.js")
  })
}

fn expect_refused(options: Str, message: Str) {
  with_exercise("console.log(1)", () => {
    result = run_command("trace a.js {options}")
    expect result.exit_code == 2 and result.stdout == ""
    expect result.stderr.contains(message)
  })
}

test "an option that isn't given a whole number exits with 2" with scenarios {
  option = each("--until", "--why")
  given = each("", "=", " -1", " -0", " +1", " 1.5", " 1.0", " 1e3", " 0x1", " 1_0", " 5ms")
  expect_refused("{option}{given}", option)
}

test "--why is refused with 0, or with --until" with scenarios {
  (options, message) = each(
    ("--why 0", "1 or more"),
    ("--why 1 --until 0", "can't be used together"),
    ("--until 5 --why 1", "can't be used together"),
  )
  expect_refused(options, message)
}

const examples = embed "../examples/"

table answer(example: Str) -> Str {
  "1-two-queues.js"      => "start\nend\npromise\ntimeout"
  "2-settles-once.js"    => "charging\nwaiting\ngave up\ntimed out\nbank answered"
  "3-lost-update.js"     => "Ayesha sees 1000\nBilal sees 1000\nbalance is 800"
  "4-forgotten-await.js" => "all done"
  "5-for-each.js"        => "loaded\nLahore\nQuetta\nKarachi"
  else                   => panic("every example needs an answer")
}

test "each example has the answer that was worked out by hand" with scenarios {
  with_exercise("", () => {
    for (name, contents) in examples {
      write_file("a.js", contents)
      expect run_command("check a.js -", input: answer(name)).exit_code == 0
    }
  })
}
