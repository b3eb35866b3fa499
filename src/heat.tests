import colors { ColorSupport }

// The background as a terminal gets it, which is the nearest color that the terminal has.
fn background_in(palette: ColorSupport, asked: Style) -> tui.Color {
  var screen = tui.Pane.new(1, 1, 0)
  _ = screen.push(tui.format_runs([tui.Run { text: "x", style: asked }], palette))
  screen.frame(0).runs()[0][0].style.background
}

test "on any color terminal, the hottest shade has a red background, and no other does" {
  (palette, reds) = each(
    (ColorSupport.ansi16, [tui.Color.red, :numbered(9)]),
    (ColorSupport.ansi256, [tui.Color.numbered(160), :numbered(196)]),
    (ColorSupport.true_color, [tui.Color.numbered(160), :numbered(196)]),
  )
  peak = each(4..=30)
  hottest = style(peak, peak)
  expect reds.has(background_in(palette, hottest))

  for count in 0..=peak + 1 {
    other = style(count, peak)
    expect other == hottest or not reds.has(background_in(palette, other))
  }
}
