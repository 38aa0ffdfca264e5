# Creek holds the warning back until after it's cancelled. Dam sounds and stops.
# Farm needs creek's copy, so it confirms the warning last, and doesn't sound.
tolerate 1

area valley ash birch creek
area ridge dam farm

link source ash birch creek
link dam ash birch
link farm dam creek

at 0s warning ridge 1 "Leave now"
at 1m cancellation ridge 1 "All clear"

faulty creek holds warnings 5m
