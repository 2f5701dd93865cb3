// Characters that Unicode calls default ignorable. These tests run the real main on a simulated
// machine.
import server/scenarios { CommandResult, run_command }
import ./samples { output_of, with_files }

test "direction marks and soft hyphens change nothing, in a word, in quotes or in a comment"
    with scenarios {
  layout = "rows 7-1\u{200f} seats 3 // \u{2066}fundos\u{2069}"
  scene = "\u{200e}\nscene U\u{200b}m // \u{200e}\nfill ver\u{ad}de\n"
    + "text \"\u{200e}I\" branco\u{202c}\nhold 2s\n"
  with_files(layout, scene, () => {
    expect output_of("preview a.stand a.show")
      == "cue 1 at 0:00: Um\nBBB\n{"VBV\n".repeat(5)}BBB\n\n"
        + "cue 2 at 0:02: sheets down\n{"...\n".repeat(7)}"
  })
}

test "a zero-width space makes no second row or color" with scenarios {
  (layout, colors, mistake) = each(
    ("row A seats 2\nrow A\u{200b} seats 2", "", "a.stand:3: row A is described twice"),
    ("row A seats 2", "color G verde\u{200b} #008000\n", "a.show:7: two colors are named verde"),
  )
  with_files(layout, "{colors}scene Um\nfill verde\nhold 2s\n", () => {
    expect run_command("packing a.stand a.show")
      == CommandResult { exit_code: 1, stderr: "mosaic: {mistake}\n" }
  })
}
