# Two recipes share five instruments. The network is poor, and two instruments break down.
instrument dispenser can dose
instrument reactor-1 can react
instrument reactor-2 can react quench
instrument washer can quench wash
instrument analyser can measure

recipe ester
  step dose 5
  wait 10 to 30      # It has to rest for ten minutes, and spoils after thirty.
  step react 20
  wait 0 to 5
  step quench 4
  stable at least 15
  step measure 8

recipe salt
  step dose 3
  wait 2 to 12
  step wash 10
  wait 5 to 8
  step measure 6

sample E1 ester
sample S1 salt at 10
sample E2 ester at 45
sample S2 salt at 50

network loses 20%
network repeats 5%
network delays 1 to 10 seconds

break reactor-1 at 8 until 40
break analyser at 65 until 90
