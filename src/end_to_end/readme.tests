// Keeps the example in README.md true.
import server/scenarios
import ./transcript { replay }

const readme: Str = embed "../../README.md"

fn between(start: Str, end: Str) -> Text {
  after = readme.cut_text(start).1 else panic("README.md never says: {start}")
  after.cut_text(end).0
}

test "the example in README.md runs as shown" with scenarios {
  replay(between("Run `tmp/main ", "`"), between("```text\n", "```"))
}
