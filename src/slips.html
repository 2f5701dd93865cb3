<style>
  @page { margin: 10mm }
  body { margin: 0; font: 9pt sans-serif }
  h1 { font-size: 12pt }
  section + section { break-before: page }
  article {
    display: inline-block; vertical-align: top; box-sizing: border-box; width: 90mm; padding: 3mm;
    border: 1px dashed #888; break-inside: avoid;
  }
  h2 { margin: 0; font-size: 13pt }
  p { margin: 1mm 0 }
  table { width: 100%; border-collapse: collapse }
  td, th { padding: 0.5mm 1mm; border-top: 1px solid #ccc; text-align: left }
  svg { width: 1.2em; height: 1.2em; border: 1px solid #000; vertical-align: middle }
</style>
