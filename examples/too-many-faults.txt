# Two relays tell the same lie where only one is tolerated, and dam is fooled.
# With "tolerate 2" it isn't.
tolerate 1

area valley ash birch creek
area ridge dam

link source ash birch creek
link dam ash birch creek

faulty birch forges at 0s warning ridge 9 "Leave now"
faulty creek forges at 0s warning ridge 9 "Leave now"
