import server/scenarios { read_file }
import ./main { play, press, start }

test "the instructions are exported, and a flag goes with them" with scenarios {
  play(() => {
    lace = start("a.lace")
    press(lace, "3k\re\r", "Exported a.txt.")
    expect read_file("a.txt") is some(text) and text.contains("Row 2 (WS): p3. (3 sts)\n")
    press(lace, "/e\r", "Exported a.txt, with 1 row flagged.")
    expect read_file("a.txt") is some(text)
      and text.starts_with("!! The counts don't add up in row 2.")

    // An export isn't a save.
    press(lace, "q", "Unsaved changes")
  })
}
