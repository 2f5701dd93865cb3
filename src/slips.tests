import server/scenarios
import ./samples { Files }

test "a whole page of slips in Portuguese, with markup in its names" with scenarios {
  scenes = """
    scene Um
    box 1 1 verde at 1 1
    hold 2s
    scene Dois
    box 1 1 azul at 1 1
    hold 1.5s
    """
  var files = Files("row A seats 2", scenes)
  files.stand = files.stand.replace("Norte", `"Sul & Norte"`)
  files.show = files.show.replace("Teste", `"<Final>"`)
  expect files.output_of("cards a.stand a.show --html --lang pt") == """
    <!doctype html><meta charset='utf-8'><title>&lt;Final&gt;</title>
    <style>
      @page \{ margin: 10mm }
      body \{ margin: 0; font: 9pt sans-serif }
      h1 \{ font-size: 12pt }
      section + section \{ break-before: page }
      article \{
        display: inline-block; vertical-align: top; box-sizing: border-box; width: 90mm; padding: 3mm;
        border: 1px dashed #888; break-inside: avoid;
      }
      h2 \{ margin: 0; font-size: 13pt }
      p \{ margin: 1mm 0 }
      table \{ width: 100%; border-collapse: collapse }
      td, th \{ padding: 0.5mm 1mm; border-top: 1px solid #ccc; text-align: left }
      svg \{ width: 1.2em; height: 1.2em; border: 1px solid #000; vertical-align: middle }
    </style>
    <section><h1>&lt;Final&gt; · Sul &amp; Norte · fileira A</h1>
    <article><h2>fileira A · assento 1 · CARTÃO 1</h2>
    <p>folha 1: <svg><rect width='100%' height='100%' fill='#009c3b'/></svg> verde / <svg><rect width='100%' height='100%' fill='#1b3fa0'/></svg> azul</p>
    <table><tr><th>sinal 1</th><td>0:00</td>
    <td>levante</td><th><svg><rect width='100%' height='100%' fill='#009c3b'/></svg> verde</th><td>folha 1</td></tr><tr><th>sinal 2</th><td>0:02</td>
    <td>vire para</td><th><svg><rect width='100%' height='100%' fill='#1b3fa0'/></svg> azul</th><td>folha 1</td></tr><tr><th>sinal 3</th><td>0:03.5</td>
    <td>abaixe</td><td colspan='2'></td></tr></table></article><article><h2>fileira A · assento 2 · CARTÃO 2</h2>
    <p>Nada para levantar. Cante!</p></article></section>

    """
}
