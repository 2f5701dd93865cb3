import server/scenarios
import ./samples { Files }

test "a preview shows each layer over the last, and a wave over them all" with scenarios {
  scenes = """
    scene Um
    stripes diagonal 2 verde down
    oval 5 5 azul at 1 1
    diamond 5 5 amarelo at 7 center
    art scale 2 at 5 2
    B.B
    end
    hold 2s
    wave outward branco width 3 by 3 every 1s
    """
  files = Files("rows 5-1 seats 11", scenes)
  expect files.output_of("preview a.stand a.show") == """
    cue 1 at 0:00: Um
    VZZZVV..AV.
    ZZZZBB.ABB.
    ZZZZBBAABBA
    ZZZZZVVAAAV
    VZZZVV..AV.

    cue 2 at 0:02: wave over Um
    VZZBBBBBAV.
    ZZZBBBBBBB.
    ZZZBBBBBBBA
    ZZZBBBBBAAV
    VZZBBBBBAV.

    cue 3 at 0:03: wave over Um
    BBBZVV..BBB
    BBBZBB.ABBB
    BBBZBBAABBB
    BBBZZVVABBB
    BBBZVV..BBB

    cue 4 at 0:04: wave over Um
    VZZZVV..AV.
    ZZZZBB.ABB.
    ZZZZBBAABBA
    ZZZZZVVAAAV
    VZZZVV..AV.

    cue 5 at 0:05: sheets down
    ...........
    ...........
    ...........
    ...........
    ...........

    """
}

test "the whole storyboard of a short show" with scenarios {
  scenes = "scene Um\nbox 4 1 verde at 1 1\nhold 2s"
  files = Files("row A seats 2 aisle 1 seats 2", scenes)
  expect files.output_of("preview a.stand a.show --svg") == """
    <svg xmlns="http://www.w3.org/2000/svg" viewBox="0 0 178 19">
    <rect width="178" height="19" fill="#1c1f24"/>
    <g transform="translate(6 12)">
    <text y="-2" font-size="4" font-family="sans-serif" fill="#fff">cue 1 at 0:00: Um</text>
    <rect x='0' y='0' width='2' height='0.9' fill='#009c3b'/>
    <rect x='3' y='0' width='1' height='0.9' fill='#009c3b'/>
    <rect x='4' y='0' width='1' height='0.9' fill='#565b64'/>
    </g>
    <g transform="translate(92 12)">
    <text y="-2" font-size="4" font-family="sans-serif" fill="#fff">cue 2 at 0:02: sheets down</text>
    <rect x='0' y='0' width='2' height='0.9' fill='#565b64'/>
    <rect x='3' y='0' width='2' height='0.9' fill='#565b64'/>
    </g>
    </svg>

    """
}
