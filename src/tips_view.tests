import ./helpers { solutions }
import ./levels
import ./player { Player, screen_after }
import ./screens { remark_rows }

test "the last tip has a character for each turn, and at most 60 to a row" {
  expect remark_rows(screen_after("7ttt..dse")) == [
    "Tip 3 of 3: ..→↓E[↑]↑↑E→↓↓↓↓↓......↑↑↑↑↑←E→→→→→E↓↓↓E↓↓↓←.↑↑→→E↑↑↑→→↓→↑→→↓.",
    "↓←←↓↓↓→→",
    "",
  ]
}

test "the third tip's brackets follow her through every turn of every solution" {
  number = each(0..solutions.size)
  symbols = levels.all[number].solution.map(action => "{symbol(action)}")
  var player = Player.new()
  _ = player.press("{number + 1}ttt")
  for turn, key in solutions[number].char_list() {
    shown = remark_rows(player.press("").text())[..2].join("")
    (done, left) = (symbols[..turn].join(""), symbols[turn + 1..].join(""))
    expect shown.starts_with("Tip 3 of 3: {done}[{symbols[turn]}]{left}")
    _ = player.press("{key}")
  }
}

test "no move is in brackets once she has strayed, even if her later turns match" {
  expect remark_rows(screen_after("1ttt" + each("d", ".ddd", "wdddd", ".".repeat(22))))
    == ["Tip 3 of 3: ↑→→→......→→→→↓→→→→→↓", "", ""]
}

test "the brackets count the turns that she took before asking, and an undone restart" {
  expect remark_rows(screen_after(each("1wdttt", "1wdtttru", "1twdttt??")))
    == ["Tip 3 of 3: ↑→[→]→......→→→→↓→→→→→↓", "", ""]
}

test "a refusal takes the last tip's place until her next move" {
  expect screen_after("1tttwa") == screen_after("1wa")
  key = each("d", "u", "r")
  expect screen_after("1tttwa{key}") == screen_after("1tttw{key}")
}

test "the last tip goes when she presses T, wins or leaves" {
  keys = each("q1", "q2", "q2q1", "{solutions[0]}u", "{solutions[0]}r", "{solutions[0]}\r")
  expect screen_after("1ttt{keys}") == screen_after("1{keys}")
  expect screen_after("1tttw{each("", "a")}t") == screen_after("1w")
  expect screen_after("1tttwtt") == screen_after("1wt")
}

test "T does nothing after a win" {
  keys = each("", "u", "r")
  expect screen_after("1{solutions[0]}ttt{keys}") == screen_after("1{solutions[0]}{keys}")
}

test "the last tip doesn't hide a warning, even when it takes two rows" {
  var hills = copy levels.all
  hills[6].deep_mud = 0
  expect remark_rows(screen_after("7tttd", hills: hills))[2] == "The hill has run out of mud."
  expect remark_rows(screen_after("4tttdsedsdeawwwwwdddddsa" + ".".repeat(12)))[1]
    == "You're hemmed in."
}

test "nor that she should keep following it" {
  // Once The Leak has run out of mud, waiting only makes its solution longer.
  var hills = copy levels.all
  solution = hills[5].solution
  hills[5].solution = solution[..30] + List.filled(30, Action.wait) + solution[30..]
  expect remark_rows(screen_after("6ttt" + solutions[5][..30], hills: hills))[2]
    == "The hill has run out of mud. Keep following the tip."
}
