// Runs the real main on a simulated machine.
import server/scenarios { CommandResult, run_command }
import ./main

pub fn with_tool(files: [(Str, [u8])], scene: fn()) {
  scenarios.run(main.main, autostart: false, files: files, scene)
}

// How the tool ends if the charts are on its standard input, and `ideas` is the team's list.
pub fn outcome_of(charts: Str, ideas: Str? = none) -> CommandResult {
  var outcome = CommandResult {}
  with_tool([("ideas.txt", ideas else "")], () => {
    outcome = run_command(if ideas is none { "" } else { "--ideas ideas.txt" }, input: charts)
  })

  outcome
}
