8 words a tick: 375130 strikes, 194 rewrites, sum 479421639123697527
Stats { corrected_reads: 59732, unrecoverable_reads: 21, scrub_repairs: 294397, unrecoverable_visits: 173, passes: 300, losses: 194, restorations: 194 }
64 words a tick: 374979 strikes, 248 rewrites, sum 14718710990289061812
Stats { corrected_reads: 8550, unrecoverable_reads: 2, scrub_repairs: 362368, unrecoverable_visits: 246, passes: 300, losses: 248, restorations: 248 }
