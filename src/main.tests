// These tests run the real main on a simulated machine.
import server/scenarios { CommandResult, run_command }

const example: [u8] = embed "../examples/print-room.json"

fn example_text() -> Text { example.utf8_lossy() }

fn with_tool(scene: fn()) {
  scenarios.run(main, autostart: false, files: [("room.json", example_text())], scene)
}

fn refusal(message: Str) -> CommandResult {
  CommandResult { exit_code: 2, stderr: "light-budget: {message}\n" }
}

test "a plan is printed as JSON" with scenarios {
  with_tool(() => {
    printed = json.parse(run_command("plan room.json").stdout)
    textiles = printed.at("cases").item(1)

    // By 2027-07-04 the robe has had 18 weeks of 112,800 lux-minutes, five late Fridays of 9,600
    // and the event's 25,200. Monday adds 12,000, and Tuesday and Wednesday 16,800 each.
    robe = textiles.at("displays").item(0)
    expect robe.at("down").text() == "2027-07-05"
    expect robe.at("last_safe_day").text() == "2027-07-07"
    expect robe.at("lux_minutes").int() == 18 * 112_800 + 5 * 9600 + 25_200 + 12_000

    // The sampler's rest ends on 2027-08-03, so it goes up on the next Monday.
    expect textiles.at("empty").item(0).at("dates").text() == "2027-07-06/2027-08-08"
    expect textiles.at("empty").item(0).at("open_days").int() == 30
  })
}

test "input that can't be used is refused, with the reason" with scenarios {
  with_tool(() => {
    expect run_command("plan gone.json") == refusal(`"gone.json": no such file or folder`)
    expect run_command("plan -", input: example_text().replace(`"lux": 40`, `"lux": -1`))
      == refusal(`"cases[1].lux": must be 0 to 200000`)
    expect run_command("plan -", input: example_text().replace(`"Sampler"]`, `"Shawl"]`))
      == refusal(`no object is named "Shawl"`)
  })
}
