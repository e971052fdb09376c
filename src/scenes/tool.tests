// How the tests in this folder run the real main, on a simulated machine where today is 2027-03-01.
import server/scenarios { CommandResult, main_host, run_command }
import /src/main

// Runs a scene on a machine that has no register.
pub fn with_machine(scene: fn()) { scenarios.run(main.main, autostart: false, scene) }

// Runs a scene on a machine that has an empty register.
pub fn with_tool(scene: fn()) {
  with_machine(() => {
    expect run_command("init").stdout == "the register is ready\n"
    scene()
  })
}

// Returns the output of a command that has to succeed.
pub fn output(arguments: Str, input: Str = "") -> Text {
  ended = run_command(arguments, input: input)
  expect (ended.exit_code, ended.stderr) == (0, "")
  ended.stdout
}

pub fn failed(exit_code: Int, message: Str) -> CommandResult {
  CommandResult { exit_code, stderr: "mandates: {message}\n" }
}

pub fn file_refused(messages: [Str]) -> CommandResult {
  lines = messages.map(message => "mandates: {message}\n").join("")
  CommandResult { exit_code: 1, stderr: lines + "mandates: nothing in the file was recorded\n" }
}

pub fn register_files() -> Map<Text, List<u8>> { main_host().edit_disk(disk => copy disk.files) }
