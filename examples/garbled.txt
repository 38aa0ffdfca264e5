# Creek alters the warning's text. Dam still has two healthy routes, but farm
# hears everything through dam, so it can't confirm either version.
tolerate 1

area valley ash birch creek
area ridge dam farm

link source ash birch creek
link dam ash birch creek farm

at 0s warning ridge 1 "Leave now"

faulty creek garbles text "Stay home"
