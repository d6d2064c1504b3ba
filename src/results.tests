import ./round { Round }
import ./samples { at, board_with, control_of, rule }

test "finished games are written, and read back as past games" {
  var won = board_with(1, "15m+30s", [0, 20])
  won.pairing.sente = "Sato, K."
  rule(edit won, 100, :pause)
  rule(edit won, 200, :record(:win(:gote)))
  boards = [won, board_with(2, "1h", [0]), board_with(3, "1m", [0, 70])]
  text = to_csv(Round { boards }.standings(at(999)))
  expect text.lines() == [
    "board,sente,gote,control,result,seconds",
    `1,"Sato, K.",Ito,15m+30s,gote won,100`,
    "3,Sato,Ito,1m,sente lost on time,60",
  ]

  expect past_games(text) == [
    PastGame { control: control_of("15m+30s"), length: 100s },
    PastGame { control: control_of("1m"), length: 60s },
  ]
}

test "a past game with an impossible length or control is refused" {
  row = each("10m,-1", "10m,99999999999999999", "10m,", "soon,60")
  expect past_games("control,seconds\n{row}\n") fails csv.RecordError { .. }
}
