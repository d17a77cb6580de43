// Types into the built program, PROGRAM, on a terminal of its own, and checks what it draws.
import exec
import net
import settings
import tasks
import extra/tui

// A pattern of 200 digits, which passes through 117 of the 126 ways to book four beats.
const varied = "9348809007069008690004970970008908209050289309900909008900909040908802"
  + "0504979400099909000092999000090959000990901900990900500858800704069960"
  + "020999900000799900070058909900080909500909909000605144444444"

// Plays the program's output on `screen`, which is a terminal emulator, until that shows `text`.
fn wait_for(terminal: net.Conn, edit screen: tui.Pane, text: Str) {
  while not screen.frame(0).text().contains(text) {
    output = tasks.limit_waits(10s, () => terminal.next()) catch _ { none }
    _ = screen.push(output else panic("it didn't show {text}, but {screen.frame(0).text()}"))
  }
}

fn main() {
  program = settings.program("PROGRAM") else panic("PROGRAM isn't set")
  options = exec.Start {
    input: :terminal,
    output: :terminal,
    rows: 24,
    columns: 80,
    input_permit: exec.any_input(),
  }

  :started(child) = exec.start(program, options) else panic("it didn't start")
  terminal = Exec.stream(child, :input) else panic("it has no terminal")
  var screen = tui.Pane.new(80, 24, 0)
  wait_for(terminal, edit screen, "Type some digits")
  terminal.add("531\r".bytes)
  wait_for(terminal, edit screen, "Beat 1: A")
  terminal.add("5".bytes)
  wait_for(terminal, edit screen, "Beat 2: B")

  // A run has no limit on its length. This one takes over ten minutes to play at the top speed.
  for hundreds in 1..=30 {
    terminal.add("\x1b[C".repeat(100).bytes)
    wait_for(terminal, edit screen, "Beat {hundreds * 100 + 2}:")
  }

  terminal.add("k".bytes)
  wait_for(terminal, edit screen, "This run can't repeat")
  terminal.add("31k".bytes)
  wait_for(terminal, edit screen, "{"531".repeat(16)}53…")

  // Patterns have no limit on their length, so this pastes a very long one, and bridges from it.
  terminal.add("p".bytes)
  wait_for(terminal, edit screen, "Type some digits")
  terminal.add("\x1b[200~{"441".repeat(33_000)}\x1b[201~".bytes)
  wait_for(terminal, edit screen, "That works, with 3 balls")

  // Looking at a suggestion and coming back loses none of it.
  terminal.add("\x1b[B".bytes)
  wait_for(terminal, edit screen, "That works, with 2 balls")
  terminal.add("\x1b[A\r".bytes)
  wait_for(terminal, edit screen, "{"441".repeat(16)}44…")
  terminal.add("b51\r".bytes)
  wait_for(terminal, edit screen, "bridge 4 → 51 ×4 → bridge 2")

  // Each of these ten is the same pattern from another digit, so the best starts need no bridge.
  terminal.add("r".bytes)
  wait_for(terminal, edit screen, "Pattern 1: Type some digits")
  entries = List.filled_by(10, at => "{varied[at * 19..]}{varied[..at * 19]}x99")
  terminal.add("\x1b[200~{entries.join(", ")}\x1b[201~".bytes)
  wait_for(terminal, edit screen, "10 patterns, 0 bridge throws, 198000 beats.")

  // Every key has the routine worked out again.
  terminal.add("{" \x7f".repeat(5)}\x7f".bytes)
  wait_for(terminal, edit screen, "10 patterns, 0 bridge throws, 180000 beats.")
  terminal.add("\r".bytes)
  wait_for(terminal, edit screen, "Playing")
  terminal.add("q".bytes)

  // Read to the end, since it can't end while the terminal's buffer is full.
  while tasks.limit_waits(10s, () => terminal.next()) is not none {}
  if not exec.wait_for_end(child) is :exited(0) { panic("it didn't end cleanly") }
}
