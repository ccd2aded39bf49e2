// A Session runs the view with no terminal.
import ./pattern { Pattern }

type Player { game: Game, session: ui.Session }

fn Player.new() -> Player {
  var player = Player { game: Pattern.stripes.new_game(), session: ui.Session.new((80, 24)) }
  _ = player.screen()
  player
}

fn Player.screen(edit self) -> Text {
  frame = @session.render((edit provider) => with ui.View = edit provider { show(edit @game) })
  frame.text()
}

fn Player.wait(edit self, time: Duration) {
  for _ in 0..time.ms() / tick_time.ms() {
    @session.advance(tick_time)
    _ = @screen()
  }
}

fn Player.press(edit self, keys: Str) {
  @session.send_keys(keys)
  _ = @screen()
}

// Returns these columns of one row of the screen.
fn Player.cells(edit self, row: Size, from: Size, to: Size) -> Text {
  var cells = ""
  for char in @screen().lines()[row].char_list()[from..to] { cells.push_char(char) }
  cells
}

test "the screen shows both sweaters, with wool and silk in different textures" {
  var player = Player.new()
  expect player.cells(7, 5, 26) == `\ /\ /▓▓▓▓▓▓▓▓▓\ /\ /`
  expect player.cells(18, 60, 76) == "▓▓ ·▓▓ · · · · ·"
}

test "the arrows and WASD move the grub" {
  (right, down, up, left) = each(("d", "s", "w", "a"), ("\x1b[C", "\x1b[B", "\x1b[A", "\x1b[D"))
  var player = Player.new()
  expect player.cells(2, 5, 8) == ":))"
  player.press(right)
  expect player.cells(2, 8, 11) == "((:"
  player.press(left + down)
  expect player.cells(4, 5, 8) == ":))"
  player.press(up)
  player.wait(200ms)
  expect player.game.grub.spot.row == 10
}

test "Space makes a hole, and changes the preview in the same frame" {
  var player = Player.new()
  player.press("s ")
  expect player.cells(3, 5, 11) == "   ▓▓▓" and player.screen().contains("●●○")
  expect player.cells(18, 60, 76) == " ·▓▓ ·▓▓ · · · ·"
}

test "a grub that stays on the collar is caught" {
  var player = Player.new()
  player.press("a")
  player.wait(9s)
  expect player.screen().contains("pulled out from under you")
}
