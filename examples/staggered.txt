# Three neighbors take turns to sound. The all clear comes while farm is still waiting,
# so farm never sounds.
tolerate 0

area ridge ash dam farm

link source ash dam farm

delay dam 30s
delay farm 90s

at 0s warning ridge 1 "Leave now"
at 1m cancellation ridge 1 "All clear"
