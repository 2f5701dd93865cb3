// These tests run the real main on a simulated machine.
import server/scenarios { CommandResult }
import ./handouts { visible }
import ./samples { Files }

const small_stand = """
  row B seats 2 aisle 1 seats 2
  row A gap 1 seats 3
  unusable row A seats 2
  """

const small_scenes = """
  scene Listras
    stripes vertical 2 verde branco down
    hold 5s
  scene Faixas
    stripes vertical 2 branco amarelo down
    hold 2.5s
  """

const small_warnings = """
  mosaic: a.show:8: warning: in Listras, stripe 2 loses 2 of 4 spots (1 in an aisle, 1 on an unusable seat), from row B column 3
  mosaic: a.show:11: warning: in Faixas, stripe 2 loses 2 of 4 spots (1 in an aisle, 1 on an unusable seat), from row B column 3

  """

test "check" with scenarios {
  files = Files(small_stand, small_scenes + "\nscene Ponto\nbox 1 1 verde at 3 1\nhold 60s")
  expect files.output_of("check a.stand a.show") == """
    SHOW Teste, at Norte
    6 usable seats, 3 different cards, at least 1s between changes

    WARNINGS: 3
      line 8: in Listras, stripe 2 loses 2 of 4 spots (1 in an aisle, 1 on an unusable seat), from row B column 3
      line 11: in Faixas, stripe 2 loses 2 of 4 spots (1 in an aisle, 1 on an unusable seat), from row B column 3
      line 14: in Ponto, the box loses 1 of 1 spot (1 in an aisle), from row B column 3

    CUES to call
      1  0:00    Listras
      2  0:05    Faixas
      3  0:07.5  Ponto
      4  1:07.5  sheets down

    """
}

test "plan prints everything" with scenarios {
  files = Files(small_stand, small_scenes)
  parts = [
    files.output_of("check a.stand a.show"),
    files.output_of("packing a.stand a.show", small_warnings),
    files.output_of("cards a.stand a.show", small_warnings),
  ]
  expect files.output_of("plan a.stand a.show") == parts.join("\n")
}

test "a plan lists seats by their own numbers, and a wipe's cues" with scenarios {
  scenes = """
    scene Listras
    stripes vertical 2 verde amarelo
    hold 2.5s
    scene Azul
    fill azul
    wipe left by 3 every 1s
    hold 1s
    """
  var files = Files(
    "row B seats 3-1 aisle 1 seats 11-12\nrow A gap 1 seats 2 aisle 1 seats 1\nunusable row B seats 2",
    scenes,
  )
  files.stand = files.stand.replace("Norte", `"Setor Sul"`)
  expect files.output_of("plan a.stand a.show") == """
    SHOW Teste, at Setor Sul
    7 usable seats, 3 different cards, at least 1s between changes

    WARNINGS: 1
      line 8: in Listras, stripe 2 loses 2 of 4 spots (2 in an aisle), from row B column 4

    CUES to call
      1  0:00    Listras
      2  0:02.5  wipe to Azul
      3  0:03.5  wipe to Azul
      4  0:05.5  sheets down

    PRINT 7 sheets for 7 seats
      5 x  verde/azul
      2 x  amarelo/azul

    ROW B: 4 sheets for 4 seats
      3 x  verde/azul
      1 x  amarelo/azul
      seat 3       card 1  verde/azul
      seat 1       card 2  amarelo/azul
      seats 11-12  card 3  verde/azul
      unusable: 2

    ROW A: 3 sheets for 3 seats
      2 x  verde/azul
      1 x  amarelo/azul
      seat 1  card 1  verde/azul
      seat 2  card 2  amarelo/azul
      seat 3  card 3  verde/azul

    CARD 1 (2 seats)
    row B: 3
    row A: 1
    sheet 1: verde/azul
      cue 1  0:00    raise    verde  sheet 1
      cue 3  0:03.5  flip to  azul   sheet 1
      cue 4  0:05.5  lower

    CARD 2 (2 seats)
    row B: 1
    row A: 2
    sheet 1: amarelo/azul
      cue 1  0:00    raise    amarelo  sheet 1
      cue 3  0:03.5  flip to  azul     sheet 1
      cue 4  0:05.5  lower

    CARD 3 (3 seats)
    row B: 11-12
    row A: 3
    sheet 1: verde/azul
      cue 1  0:00    raise    verde  sheet 1
      cue 2  0:02.5  flip to  azul   sheet 1
      cue 4  0:05.5  lower

    """
}

test "cards" with scenarios {
  files = Files(small_stand, small_scenes)
  expect files.output_of("cards a.stand a.show", small_warnings) == """
    CARD 1 (3 seats)
    row B: 1-2
    row A: 1
    sheet 1: verde/branco
      cue 1  0:00    raise    verde   sheet 1
      cue 2  0:05    flip to  branco  sheet 1
      cue 3  0:07.5  lower

    CARD 2 (2 seats)
    row B: 3
    row A: 3
    sheet 1: amarelo/branco
      cue 1  0:00    raise    branco   sheet 1
      cue 2  0:05    flip to  amarelo  sheet 1
      cue 3  0:07.5  lower

    CARD 3 (1 seat)
    row B: 4
    Nothing to hold up. Sing!

    """
}

test "the printable page has a slip for each usable seat" with scenarios {
  files = Files(small_stand, small_scenes)
  page = files.output_of("cards a.stand a.show --html", small_warnings)
  expect page.count("<article>") == 6
  expect visible(page).ends_with(
    "row A · seat 3 · CARD 2 sheet 1: amarelo / branco cue 1 0:00 raise branco sheet 1 "
      + "cue 2 0:05 flip to amarelo sheet 1 cue 3 0:07.5 lower"
  )
  expect page.count("fill='#ffdf00'/></svg> amarelo") == page.count("amarelo")
}

test "a whole page of slips in Portuguese, with markup in its names" with scenarios {
  scenes = """
    scene Um
    box 1 1 verde at 1 1
    hold 2s
    scene Dois
    box 1 1 azul at 1 1
    hold 1.5s
    """
  var files = Files("row A seats 2", scenes)
  files.stand = files.stand.replace("Norte", `"Sul & Norte"`)
  files.show = files.show.replace("Teste", `"<Final>"`)
  expect files.output_of("cards a.stand a.show --html --lang pt") == """
    <!doctype html><meta charset='utf-8'><title>&lt;Final&gt;</title>
    <style>
      @page \{ margin: 10mm }
      body \{ margin: 0; font: 9pt sans-serif }
      h1 \{ font-size: 12pt }
      section + section \{ break-before: page }
      article \{
        display: inline-block; vertical-align: top; box-sizing: border-box; width: 90mm; padding: 3mm;
        border: 1px dashed #888; break-inside: avoid;
      }
      h2 \{ margin: 0; font-size: 13pt }
      p \{ margin: 1mm 0 }
      table \{ width: 100%; border-collapse: collapse }
      td, th \{ padding: 0.5mm 1mm; border-top: 1px solid #ccc; text-align: left }
      svg \{ width: 1.2em; height: 1.2em; border: 1px solid #000; vertical-align: middle }
    </style>
    <section><h1>&lt;Final&gt; · Sul &amp; Norte · fileira A</h1>
    <article><h2>fileira A · assento 1 · CARTÃO 1</h2>
    <p>folha 1: <svg><rect width='100%' height='100%' fill='#009c3b'/></svg> verde / <svg><rect width='100%' height='100%' fill='#1b3fa0'/></svg> azul</p>
    <table><tr><th>sinal 1</th><td>0:00</td>
    <td>levante</td><th><svg><rect width='100%' height='100%' fill='#009c3b'/></svg> verde</th><td>folha 1</td></tr><tr><th>sinal 2</th><td>0:02</td>
    <td>vire para</td><th><svg><rect width='100%' height='100%' fill='#1b3fa0'/></svg> azul</th><td>folha 1</td></tr><tr><th>sinal 3</th><td>0:03.5</td>
    <td>abaixe</td><td colspan='2'></td></tr></table></article><article><h2>fileira A · assento 2 · CARTÃO 2</h2>
    <p>Nada para levantar. Cante!</p></article></section>

    """
}

test "cards in Portuguese" with scenarios {
  files = Files(small_stand, small_scenes)
  expect files.output_of("cards a.stand a.show --lang pt", small_warnings).starts_with("""
    CARTÃO 1 (3 assentos)
    fileira B: 1-2
    fileira A: 1
    folha 1: verde/branco
      sinal 1  0:00    levante    verde   folha 1
      sinal 2  0:05    vire para  branco  folha 1
      sinal 3  0:07.5  abaixe
    """)
  expect visible(files.output_of("cards a.stand a.show --lang pt --html", small_warnings))
    .contains("fileira B · assento 4 · CARTÃO 3 Nada para levantar. Cante!")
}

test "a count of seats in Portuguese has no comma, which would be a decimal point" with scenarios {
  files = Files("rows 2-1 seats 600", "scene S\nfill verde\nhold 2s")
  expect files.output_of("cards a.stand a.show --lang pt").lines()[0] == "CARTÃO 1 (1.200 assentos)"
  expect files.output_of("cards a.stand a.show").lines()[0] == "CARD 1 (1,200 seats)"
}

test "no number on a card or a slip in Portuguese has a comma in it" with scenarios {
  // There are over a thousand cards, cues, seats in a row and seats that share a card.
  files =
    Files("rows 1002-1001 seats 1001", "scene S\nbox 1001 1 verde at 1 1\nwipe right by 1 every 2s")
  printed = files.output_of("cards a.stand a.show --lang pt{each("", " --html")}")
  expect printed.contains("CARTÃO 1002") and printed.contains("sinal 1002")
  for digit in 0..=9 { expect not printed.contains(",{digit}") }
}

test "packing" with scenarios {
  files = Files(small_stand, small_scenes)
  expect files.output_of("packing a.stand a.show", small_warnings) == """
    PRINT 5 sheets for 6 seats
      3 x  verde/branco
      2 x  amarelo/branco

    ROW B: 3 sheets for 4 seats
      2 x  verde/branco
      1 x  amarelo/branco
      seats 1-2  card 1  verde/branco
      seat 3     card 2  amarelo/branco
      seat 4     card 3  no sheets

    ROW A: 2 sheets for 2 seats
      1 x  verde/branco
      1 x  amarelo/branco
      seat 1  card 1  verde/branco
      seat 3  card 2  amarelo/branco
      unusable: 2

    """
}

test "preview" with scenarios {
  files = Files(small_stand, small_scenes)
  expect files.output_of("preview a.stand a.show") == """
    cue 1 at 0:00: Listras
    VV B.
     V B

    cue 2 at 0:05: Faixas
    BB A.
     B A

    cue 3 at 0:07.5: sheets down
    .. ..
     . .

    """
}

test "a preview shows each layer over the last, and a wave over them all" with scenarios {
  scenes = """
    scene Um
    stripes diagonal 2 verde down
    oval 5 5 azul at 1 1
    diamond 5 5 amarelo at 7 center
    art scale 2 at 5 2
    B.B
    end
    hold 2s
    wave outward branco width 3 by 3 every 1s
    """
  files = Files("rows 5-1 seats 11", scenes)
  expect files.output_of("preview a.stand a.show") == """
    cue 1 at 0:00: Um
    VZZZVV..AV.
    ZZZZBB.ABB.
    ZZZZBBAABBA
    ZZZZZVVAAAV
    VZZZVV..AV.

    cue 2 at 0:02: wave over Um
    VZZBBBBBAV.
    ZZZBBBBBBB.
    ZZZBBBBBBBA
    ZZZBBBBBAAV
    VZZBBBBBAV.

    cue 3 at 0:03: wave over Um
    BBBZVV..BBB
    BBBZBB.ABBB
    BBBZBBAABBB
    BBBZZVVABBB
    BBBZVV..BBB

    cue 4 at 0:04: wave over Um
    VZZZVV..AV.
    ZZZZBB.ABB.
    ZZZZBBAABBA
    ZZZZZVVAAAV
    VZZZVV..AV.

    cue 5 at 0:05: sheets down
    ...........
    ...........
    ...........
    ...........
    ...........

    """
}

test "the whole storyboard of a short show" with scenarios {
  scenes = "scene Um\nbox 4 1 verde at 1 1\nhold 2s"
  files = Files("row A seats 2 aisle 1 seats 2", scenes)
  expect files.output_of("preview a.stand a.show --svg") == """
    <svg xmlns="http://www.w3.org/2000/svg" viewBox="0 0 178 19">
    <rect width="178" height="19" fill="#1c1f24"/>
    <g transform="translate(6 12)">
    <text y="-2" font-size="4" font-family="sans-serif" fill="#fff">cue 1 at 0:00: Um</text>
    <rect x='0' y='0' width='2' height='0.9' fill='#009c3b'/>
    <rect x='3' y='0' width='1' height='0.9' fill='#009c3b'/>
    <rect x='4' y='0' width='1' height='0.9' fill='#565b64'/>
    </g>
    <g transform="translate(92 12)">
    <text y="-2" font-size="4" font-family="sans-serif" fill="#fff">cue 2 at 0:02: sheets down</text>
    <rect x='0' y='0' width='2' height='0.9' fill='#565b64'/>
    <rect x='3' y='0' width='2' height='0.9' fill='#565b64'/>
    </g>
    </svg>

    """
}

test "the center is the middle of the seats, even with stairs down both sides" with scenarios {
  files = Files(
    "row A aisle 2 seats 6 aisle 2",
    "scene S\nbox 2 1 verde\nhold 2s\nscene T\nfill branco\nwipe outward by 2 every 2s",
  )
  rows = files.output_of("preview a.stand a.show").lines().filter(line => line.starts_with(" "))
  expect rows[..3] == ["  ..VV..", "  .BBBB.", "  BBBBBB"]
}

test "the storyboard joins neighbors, but never across an aisle" with scenarios {
  files = Files(small_stand, "scene <Verde>\nfill verde\nhold 2s")
  svg = files.output_of("preview a.stand a.show --svg")
  expect svg.contains("cue 1 at 0:00: &lt;Verde&gt;")
  expect svg.count("width='2' height='0.9' fill='#009c3b'") == 2
  expect svg.count("width='1' height='0.9' fill='#009c3b'") == 2
}

test "a show that's too fast prints no cards" with scenarios {
  files = Files(small_stand, small_scenes.replace("2.5s", "0.5s"))
  stderr = "mosaic: a.show:12: too fast for 5 seats: row B seat 1 would change at cue 2 "
    + "and 0.5s later at cue 3, but the limit is 1s\n"
  expect files.run("cards a.stand a.show") == CommandResult { exit_code: 1, stderr }
}

// The stem of an I falls in this stand's aisle.
const aisle_at_column_2 = "rows 7-1 seats 1 aisle 1 seats 1"

test "whoever prints cards or packing lists is told of a lost letter" with scenarios {
  files = Files(aisle_at_column_2, "scene Um\ntext I branco\nhold 2s")
  stderr = `mosaic: a.show:8: warning: in Um, I (character 1 of "I") loses 7 of 11 spots `
    + "(7 in an aisle), from row 7 column 2\n"
  stdout = """
    CARD 1 (4 seats)
    row 7: 1-2
    row 1: 1-2
    sheet 1: branco/-
      cue 1  0:00  raise  branco  sheet 1
      cue 2  0:02  lower

    CARD 2 (10 seats)
    row 6: 1-2
    row 5: 1-2
    row 4: 1-2
    row 3: 1-2
    row 2: 1-2
    Nothing to hold up. Sing!

    """
  expect files.run("cards a.stand a.show") == CommandResult { stdout, stderr }
  expect files.run("packing a.stand a.show").stderr == stderr
}

test "a warning keeps all of check's words, and names its file as a refusal does" with scenarios {
  (file, shown) = each(("grande final", "grande final"), ("a\nb", `a\x0ab`))
  scene = "Canção\t\\{"o".repeat(2000)}"
  var files = Files(aisle_at_column_2, "scene \"{scene}\"\nbox 1 1 verde\nhold 2s")
  files.show_name = file
  message = "in {scene}, the box loses 1 of 1 spot (1 in an aisle), from row 4 column 2"
  expect files.output_of("check a.stand '{file}'").contains("  line 8: {message}\n")
  expect files.run("cards a.stand '{file}'").stderr == "mosaic: {shown}:8: warning: {message}\n"

  files.show = "x"
  expect files.run("cards a.stand '{file}'").stderr.starts_with("mosaic: {shown}:1: ")
}

test "a mistake names its file" with scenarios {
  var files = Files(small_stand, small_scenes)
  expect files.run("cards a.show a.stand") == CommandResult {
    exit_code: 1,
    stderr: "mosaic: a.show:1: expected stand, row, rows or unusable, but found \"show\"\n",
  }

  files.show = ""
  expect files.run("cards a.stand a.show") == CommandResult {
    exit_code: 1,
    stderr: "mosaic: a.show: a line such as `show Final` is missing\n",
  }
}

test "a missing file or operand, and help" with scenarios {
  files = Files(small_stand, small_scenes)
  expect files.run("cards a.stand x")
    == CommandResult { exit_code: 2, stderr: "mosaic: \"x\": no such file or folder\n" }
  expect files.run("cards a.stand").exit_code == 2
  expect files.output_of("--help").contains("usage")
}

test "a missing show file is named" with scenarios {
  scenes = "scene Um\nfill verde\nhold 2s"
  files = Files("row A seats 2", scenes)
  expect files.run("cards a.stand b.show")
    == CommandResult { exit_code: 2, stderr: "mosaic: \"b.show\": no such file or folder\n" }
}

const example_stand: Str = embed "../examples/norte.stand"
const example_show: Str = embed "../examples/final.show"

test "the example compiles" with scenarios {
  files = Files { stand: example_stand, show: example_show }
  output = files.output_of("check a.stand a.show")
  expect output.contains("3,978 usable seats, 212 different cards, at least 3s between changes\n")
  expect output.contains("WARNINGS: 4\n")
  warnings = files.run("packing a.stand a.show").stderr.lines()
  expect warnings.size == 4
  expect warnings.has(
    `mosaic: a.show:37: warning: in Campeão, C (character 3 of "É CAMPEÃO!") loses 20 of 52 spots `
      + "(20 in an aisle), from row 21 column 27"
  )
}

const readme: Str = embed "../README.md"
const first_stand: Str = embed "../examples/sul.stand"
const first_show: Str = embed "../examples/oi.show"

test "README.md has the first show's files, and just what they print" with scenarios {
  files = Files { stand: first_stand, show: first_show }
  printed = [files.output_of("check a.stand a.show"), files.output_of("cards a.stand a.show")]
  for sample in [files.stand, files.show, printed[0], printed[1]] {
    indented = sample.lines().map(line => if line.is_empty() { "" } else { "    {line}" })
    expect readme.contains("\n\n{indented.join("\n")}\n\n")
  }
}
