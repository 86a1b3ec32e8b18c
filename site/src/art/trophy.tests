const tally = Tally { turns: 9, thumps: 8, petals: 3, roses: 1, best_rally: 5 }

expect result_line(tally) == "You 9 – 8 Yaw · Best rally 5"
expect honours_line(tally) == "3 petals · 1 rose · No fingers thumped"
