// Most of these tests run the real main on a simulated machine.
import server/scenarios { CommandResult, run_command, write_file }
import ./main as program
import ./samples { mistake_in, show_of }
import ./script { Mistake }

// A test's own lines start at 7.
const heading = """
  show Teste
  limit 1s
  color V verde #009c3b
  color A amarelo #ffdf00
  color Z azul #1b3fa0
  color B branco #ffffff

  """

fn with_files(layout: Str, statements: Str, body: fn()) {
  scenarios.run(program.main, autostart: false, () => {
    write_file("a.stand", "stand Norte\n{layout}\n")
    write_file("a.show", heading + statements)
    body()
  })
}

// A scene for each of these colors, which fills the stand with it.
fn fills(colors: Str) -> Text {
  var scenes = ""
  for i, color in colors.words().list() { scenes.add("scene S{i + 1}\nfill {color}\nhold 2s\n") }
  scenes
}

test "a pair may stand wherever a color may, and keeps the order that it's written in" {
  pairs = "color Z \"azul claro\" #8080ff\npair \"azul  claro\" verde\npair branco amarelo\n"
  statements = each(
    "{pairs}scene S\nfill verde\nhold 2s",
    "scene S\n{pairs}fill verde\nhold 2s",
    "scene S\nfill verde\n{pairs}hold 2s",
    "scene S\nfill verde\nhold 2s\n{pairs}",
  )
  expect show_of(statements, 1, 1).pairs.sheets
    == [Sheet { front: 3, back: 0 }, Sheet { front: 1, back: 2 }]
}

test "a pair takes exactly two colors, which are declared before it" {
  (statements, message) = each(
    ("pair", "expected a declared color, but the line ends"),
    ("pair verde", "expected a declared color, but the line ends"),
    ("pair verde branco amarelo", `expected the end of the line, but found "amarelo"`),
    ("pair down verde", `expected a declared color, but found "down"`),
    ("pair verde roxo\ncolor R roxo #8000ff", `expected a declared color, but found "roxo"`),
  )
  expect mistake_in(statements) == Mistake { line: 6, message }
}

test "a color is in one pair at most, on either side" {
  (colors, repeated) = each(
    ("verde amarelo", "verde"),
    ("amarelo verde", "verde"),
    ("branco amarelo", "branco"),
    ("amarelo branco", "branco"),
    ("verde branco", "verde"),
    ("branco verde", "branco"),
    ("amarelo amarelo", "amarelo"),
  )
  expect mistake_in("pair verde branco\npair {colors}")
    == Mistake { line: 7, message: "{repeated} is already in a pair" }
}

test "a wrong pair is refused with its line" with scenarios {
  command = each("check", "packing", "cards")
  (pairs, mistake) = each(
    ("pair verde azul\npair branco verde", "8: verde is already in a pair"),
    ("pair azul azul", "7: azul is already in a pair"),
    ("pair verde down", `7: expected a declared color, but found "down"`),
  )
  with_files("row A seats 4", "{pairs}\n{fills("verde")}", () => {
    expect run_command("{command} a.stand a.show")
      == CommandResult { exit_code: 1, stderr: "mosaic: a.show:{mistake}\n" }
  })
}
