import json
import server/scenarios { CommandResult, run_command }

with scenarios

test "the sample helper announces, and then answers each request" {
  scenarios.run(main, autostart: false, files: [("a.json", `{ "characters": ["5C71"] }`)], () => {
    spans = `[{"text":"山","ruby":"やま"},{"text":"12 <&"}]`
    result = run_command("sample-helper body a.json", input: "\{\"id\":4,\"spans\":{spans}}\n")
    [announcement, reply] = result.stdout.lines() else panic("it writes two lines")
    expect announcement == `{"characters":["5C71"],"variants":[],"features":[]}`
    expect reply.starts_with("\{\"id\":4,\"spans\":{spans},")
    expect json.parse(reply).at("output").text()
      == `<span class="body"><ruby>山<rt>やま</rt></ruby>`
        + `<span style="text-combine-upright:all">12</span> &lt;&amp;</span>`
  })
}
