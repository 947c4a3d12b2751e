// Runs the real main on a simulated machine, and helps to check what it prints.
import server/scenarios { CommandResult, run_command }
import ./coverage { Kind }
import ./main
import ./monitor { Recording, mailbox_of }

// Gives main this mailbox on its standard input.
pub fn run_on(input: [u8], options: Str = "") -> CommandResult {
  var result = CommandResult {}
  scenarios.run(main.main, autostart: false, () => { result = run_command("- {options}", input) })
  result
}

pub const header = "device,channel,time,value\n"

pub fn lines(texts: [Str]) -> Text { texts.map(text => "{text}\n").join("") }

// Returns the CSV for logs from `monitor.log_at`, with samples at these minutes past eight.
pub fn csv_at(minutes: [Int]) -> Text {
  rows = minutes.map(m => "pump-7,temp,2027-01-07T08:{m.zero_pad(2)}:00.000Z,{20 + m}\n")
  header + rows.join("")
}

// Returns what each line of the report begins with, such as "gap".
pub fn reported(result: CommandResult) -> List<Text> {
  result.stderr.lines().map(line => line.cut(':').0)
}

// Mails the logs, and checks the report's lines of this kind, and the exit code.
pub fn expect_listed(kind: Kind, logs: [Recording], expected: [Text], exit_code: Int = 0) {
  result = run_on(mailbox_of(logs))
  listed = result.stderr.lines().filter(line => line.starts_with("{kind.name}: "))
  expect listed.join("\n") == expected.join("\n")
  expect result.exit_code == exit_code
}
