test "each stitch has a key and a symbol of its own" {
  stitch = each(Stitch.all)
  expect Stitch.from_key(stitch.key) == stitch
  expect Stitch.all.count(other => other.symbol == stitch.symbol) == 1
}

test "a yarn over makes up for a decrease" {
  row: List<Stitch> = [:knit, :yarn_over, :right_decrease, :no_stitch]
  expect loops_used(row) == 3 and loops_left(row) == 3
}

test "the keys and symbols are those in README.md" {
  expect Stitch.all.map(stitch => "{stitch.key}{stitch.symbol}").join(" ")
    == `k· p– o○ // \\ a▲ >◢ <◣ ]◿ [◺ tΩ vV mM wΨ x░`
}
