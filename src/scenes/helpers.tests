// The tests in this folder run the real main on a simulated machine, with a file for each subject.
// This is what they share.
import server/scenarios { HostProcess, becomes_true }
import ../main

pub const mark_class = "mark --book class.txt"

// These papers are typed just as they're saved.
pub const ada = "paper PFT4Z-32Q1X Ada\n65 0 0 0 0 2\n221 0 0 1 0 4\n"
pub const bo = "paper PFT4Z-32Q1X Bo\n65 0 0 ? 0 2\n221 0 0 1 0 4\n"

pub fn with_tool(scene: fn()) { scenarios.run(main.main, autostart: false, scene) }

// Each part is one or more lines, which are written with "; " between them.
pub fn typing(parts: [Str], ending: Str = "\n") -> Text {
  parts.join("; ").replace("; ", ending) + ending
}

// Types the lines, and returns whether the program then shows this text.
pub fn type_until(pencil: HostProcess, lines: Str, shown: Str) -> Bool {
  pencil.type_text(lines)
  _ = becomes_true(1m, () => pencil.stdout().contains(shown) or pencil.exit_code() is not none)
  pencil.stdout().contains(shown)
}
