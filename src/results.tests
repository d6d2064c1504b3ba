import ./board { Ruling }
import ./round { Round }
import ./samples { at, board_with, control_of, rule, two_rounds }

test "finished games are written, and read back as past games" {
  var won = board_with(1, "15m+30s", [0, 20])
  won.pairing.sente = "Sato, K."
  rule(edit won, 100, :pause)
  rule(edit won, 200, :record(:win(:gote)))
  boards = [won, board_with(2, "1h", [0]), board_with(3, "1m", [0, 70])]
  text = to_csv(Round { boards }.standings(at(999)))
  expect text.lines() == [
    "board,sente,gote,control,result,seconds,round",
    `1,"Sato, K.",Ito,15m+30s,gote won,100,1`,
    "3,Sato,Ito,1m,sente lost on time,60,1",
  ]

  expect past_games(text) == [
    PastGame { control: control_of("15m+30s"), length: 100s },
    PastGame { control: control_of("1m"), length: 60s },
  ]
}

test "a past game with an impossible length or control is refused" {
  row = each("10m,-1", "10m,99999999999999999", "10m,", "soon,60")
  expect past_games("control,seconds\n{row}\n") fails csv.RecordError { .. }
}

test "every round is written, in order" {
  var today = two_rounds()
  today.rule(Ruling { at: at(140), round: 2, board: 1, action: :record(:draw) })
  expect to_csv(today.standings(at(999))).lines()[1..] == [
    "1,Sato,Ito,0m+30s,sente won,45,1",
    "2,Abe,Ono,0m+30s,sente lost on time,30,1",
    "1,Ito,Abe,10m,draw,20,2",
  ]
}

test "a file with no column of rounds is the first round's" {
  old_file = "board,sente,gote,control,result,seconds\n1,Ito,Abe,10m,draw,20\n"
  round = each(1, 2, 11)
  expect covers("{to_csv([])}1,Ito,Abe,10m,draw,20,{round}\n", old_file) == (round == 1)
}
