fn verdict(totals: [Int], winners: [Size]) -> Text {
  scores = totals.map(_ => Score { completed: [], missed: [], unfolds: 0 })
  ended = Outcome { bundle: paper.flat(1, 1), scores, totals, winners: copy winners }
  text = outcome(["ann", "bob", "cy"], ended)
  text.lines().first_where(line => line.starts_with("Game over")) else panic("there's no verdict")
}

expect verdict([3, 7, -1], [1]) == "Game over: bob wins, with 7 points."
expect verdict([-2, 1, 1], [1, 2]) == "Game over: bob and cy share the win, with 1 point."
