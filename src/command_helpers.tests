// Runs the real main on a simulated machine.
import server/scenarios { write_file }
import ./examples { example_policy, example_readings }
import ./main

// The machine starts with the example's policy in "policy", and its readings in "rain".
pub fn with_tool(scene: fn()) {
  scenarios.run(
    main.main,
    autostart: false,
    files: [("policy", example_policy), ("rain", example_readings)],
    scene,
  )
}

pub fn set_minimum(rupees: Str) {
  write_file(
    "policy",
    example_policy.replace(`"sowing"`, "\"minimum_payout\": {rupees}, \"sowing\""),
  )
}
