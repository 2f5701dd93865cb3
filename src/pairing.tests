// Most of these tests run the real main on a simulated machine.
import server/scenarios { CommandResult }
import ./samples { Files, mistake_in, show_of }
import ./script { Mistake }

// A scene for each of these colors, which fills the stand with it.
fn fills(colors: Str) -> Text {
  var scenes = ""
  for i, color in colors.words().list() { scenes.add("scene S{i + 1}\nfill {color}\nhold 2s\n") }
  scenes
}

test "a pair may stand wherever a color may, and keeps the order that it's written in" {
  pairs = "color C \"azul claro\" #8080ff\npair \"azul  claro\" verde\npair branco amarelo\n"
  statements = each(
    "{pairs}scene S\nfill verde\nhold 2s",
    "scene S\n{pairs}fill verde\nhold 2s",
    "scene S\nfill verde\n{pairs}hold 2s",
    "scene S\nfill verde\nhold 2s\n{pairs}",
  )
  expect show_of(statements, 1, 1).pairs.sheets
    == [Sheet { front: 4, back: 0 }, Sheet { front: 3, back: 1 }]
}

test "a pair takes exactly two colors, which are declared before it" {
  (statements, message) = each(
    ("pair", "expected a declared color, but the line ends"),
    ("pair verde", "expected a declared color, but the line ends"),
    ("pair verde branco amarelo", `expected the end of the line, but found "amarelo"`),
    ("pair down verde", `expected a declared color, but found "down"`),
    ("pair verde roxo\ncolor R roxo #8000ff", `expected a declared color, but found "roxo"`),
  )
  expect mistake_in(statements) == Mistake { line: 7, message }
}

test "a color is in one pair at most, on either side" {
  (colors, repeated) = each(
    ("verde amarelo", "verde"),
    ("amarelo verde", "verde"),
    ("branco amarelo", "branco"),
    ("amarelo branco", "branco"),
    ("verde branco", "verde"),
    ("branco verde", "branco"),
    ("amarelo amarelo", "amarelo"),
  )
  expect mistake_in("pair verde branco\npair {colors}")
    == Mistake { line: 8, message: "{repeated} is already in a pair" }
}

test "a wrong pair is refused with its line" with scenarios {
  command = each("check", "packing", "cards")
  (pairs, mistake) = each(
    ("pair verde azul\npair branco verde", "8: verde is already in a pair"),
    ("pair azul azul", "7: azul is already in a pair"),
    ("pair verde down", `7: expected a declared color, but found "down"`),
  )
  files = Files("row A seats 4", "{pairs}\n{fills("verde")}")
  expect files.run("{command} a.stand a.show")
    == CommandResult { exit_code: 1, stderr: "mosaic: a.show:{mistake}\n" }
}

test "a pair's colors are a flip apart" with scenarios {
  files = Files("row A seats 4", "pair verde azul\n" + fills("amarelo branco verde azul verde"))
  expect files.output_of("cards a.stand a.show") == """
    CARD 1 (4 seats)
    row A: 1-4
    sheet 1: verde/azul
    sheet 2: amarelo/branco
      cue 1  0:00  raise    amarelo  sheet 2
      cue 2  0:02  flip to  branco   sheet 2
      cue 3  0:04  swap to  verde    sheet 1
      cue 4  0:06  flip to  azul     sheet 1
      cue 5  0:08  flip to  verde    sheet 1
      cue 6  0:10  lower

    """
}

test "pairs are named as they're written, and packed in the order of their lines" with scenarios {
  statements = "pair branco amarelo\n{fills("verde azul amarelo branco")}pair azul verde\n"
  files = Files("row A seats 4", statements)
  expect files.output_of("cards a.stand a.show --lang pt") == """
    CARTÃO 1 (4 assentos)
    fileira A: 1-4
    folha 1: branco/amarelo
    folha 2: azul/verde
      sinal 1  0:00  levante      verde    folha 2
      sinal 2  0:02  vire para    azul     folha 2
      sinal 3  0:04  troque para  amarelo  folha 1
      sinal 4  0:06  vire para    branco   folha 1
      sinal 5  0:08  abaixe

    """
}

test "one color is enough to get a pair, and a pair that nobody shows isn't printed"
    with scenarios {
  statements = """
    pair azul branco
    pair amarelo verde
    scene Um
    art at 1 1
    VVAV.
    end
    hold 2s
    scene Dois
    art at 1 1
    VVAA.
    end
    hold 2s
    """
  files = Files("row A seats 5", statements)
  expect files.output_of("packing a.stand a.show") == """
    PRINT 4 sheets for 5 seats
      4 x  amarelo/verde

    ROW A: 4 sheets for 5 seats
      4 x  amarelo/verde
      seats 1-2  card 1  amarelo/verde
      seat 3     card 2  amarelo/verde
      seat 4     card 3  amarelo/verde
      seat 5     card 4  no sheets

    """
}

test "the other colors are paired among themselves" with scenarios {
  statements = """
    pair branco verde
    scene S1
    fill verde
    hold 2s
    scene Dois
    box 2 1 amarelo at 1 1
    hold 2s
    scene Tres
    box 2 1 azul at 1 1
    hold 2s
    """
  files = Files("row B seats 3\nrow A seats 3\nunusable row A seats 3", statements)
  expect files.output_of("packing a.stand a.show") == """
    PRINT 7 sheets for 5 seats
      5 x  branco/verde
      2 x  amarelo/azul

    ROW B: 5 sheets for 3 seats
      3 x  branco/verde
      2 x  amarelo/azul
      seats 1-2  card 1  branco/verde + amarelo/azul
      seat 3     card 2  branco/verde

    ROW A: 2 sheets for 2 seats
      2 x  branco/verde
      seats 1-2  card 2  branco/verde
      unusable: 3

    """
}

test "an odd color out comes after the pairs" with scenarios {
  files = Files("row A seats 4", "pair branco azul\n" + fills("verde azul branco"))
  expect files.output_of("cards a.stand a.show") == """
    CARD 1 (4 seats)
    row A: 1-4
    sheet 1: branco/azul
    sheet 2: verde/-
      cue 1  0:00  raise    verde   sheet 2
      cue 2  0:02  swap to  azul    sheet 1
      cue 3  0:04  flip to  branco  sheet 1
      cue 4  0:06  lower

    """
}

// Each word of `seats` has the letters of the colors that a seat shows in turn.
fn expect_packets(pairs: Str, seats: Str, packets: [Text]) {
  tracks = seats.words().list()
  var statements = "color P preto #000000\n{pairs}\n"
  for turn in 0..(tracks.map(track => track.size).max() else 0) {
    pixels = tracks.map(track => track.slice(turn, turn + 1) else ".").join("")
    statements.add("scene S\nart\n{pixels}\nend\nhold 2s\n")
  }

  files = Files("row A seats {tracks.size}", statements)
  listed = files.output_of("packing a.stand a.show").lines().filter(line => line.contains(" card "))
  expect listed.map(line => line.words().list()[4..].join(" ")) == packets
}

test "a pair that's only half shown never costs a fan an extra sheet" with scenarios {
  expect_packets("pair verde branco", "VZ", ["verde/azul"])
  expect_packets("pair verde branco\npair azul preto", "VZ VBZA", [
    "verde/azul",
    "verde/branco + amarelo/azul",
  ])
}

test "a spare side goes to the first pair that's only half shown" with scenarios {
  expect_packets("pair preto azul\npair verde branco", "VAZ VBZ", [
    "preto/azul + verde/amarelo",
    "preto/azul + verde/branco",
  ])
}

test "a seat that has to split a pair doesn't split it for the others" with scenarios {
  expect_packets("pair verde branco", "VZ V Z VBZ", [
    "verde/azul",
    "verde/branco",
    "azul/-",
    "verde/branco + azul/-",
  ])
  expect_packets("pair branco verde", "AB A", ["amarelo/branco", "amarelo/-"])
}
