// Lets a test run the real main on a simulated machine, whose logs are in the folder logs/.
import server/scenarios { CommandResult, run_command }
import ./main
import ./stories

pub const ticket_log: Str = embed "../example/tickets.csv"
pub const desk_log: Str = embed "../example/desks.csv"
pub const interpreter_log: Str = embed "../example/interpreters.csv"

fn with_logs(tickets: Str, desks: Str, interpreters: Str, scene: fn()) {
  scenarios.run(
    main.main,
    autostart: false,
    files: [
      ("logs/tickets.csv", tickets),
      ("logs/desks.csv", desks),
      ("logs/interpreters.csv", interpreters),
    ],
    scene,
  )
}

// The example's one day is 2027-01-04.
pub fn with_example(scene: fn()) { with_logs(ticket_log, desk_log, interpreter_log, scene) }

pub fn with_story(story: Str, scene: fn()) {
  texts = stories.files_of(story)
  with_logs(texts[0], texts[1], texts[2], scene)
}

// Expects a command to print just this table and these warnings, with the exit code that they give.
pub fn expect_table(command: Str, story: Str, lines: Str, warnings: Str = "") {
  with_story(story, () => {
    expect run_command("{command} logs") == CommandResult {
      exit_code: if warnings.is_empty() { 0 } else { 1 },
      stdout: "{lines}\n",
      stderr: warnings.lines().map(warning => "waits: warning: {warning}\n").join(""),
    }
  })
}
