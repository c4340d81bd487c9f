// Tells the maker what each episode left, so she can see when chambers closed.
import ./cells { Cell }

// A table of the share of the cavity that each episode filled with bands, and that it cut off.
pub fn describe(contents: [Cell], episode_count: Size) -> Text {
  var banded = List.filled(episode_count, 0), cut_off = List.filled(episode_count, 0)
  var open = 0, dry = 0
  for content in contents {
    match content {
      :rock => {}
      :dry => dry += 1
      :water => open += 1
      :band(origin) => banded[origin.layer.episode] += 1
      :hollow(origin) | :crystal(origin) => cut_off[origin.layer.episode] += 1
    }
  }

  whole = contents.count(content => content is not :rock)
  var text = "episode   bands  cut off\n"
  for episode in 0..episode_count {
    text.add("{episode + 1}".pad_start(7))
    text.add(percent(banded[episode], whole).pad_start(8))
    text.add(percent(cut_off[episode], whole).pad_start(9) + "\n")
  }

  text + "still open: {percent(open, whole)}, never reached: {percent(dry, whole)}"
}

fn percent(part: Int, whole: Int) -> Text {
  if part == 0 { return "none" }
  if 1000 * part < whole { return "<0.1%" }
  "{(100.0 * F64(part) / F64(whole)).to_fixed(1)}%"
}
