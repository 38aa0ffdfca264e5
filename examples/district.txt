# A district with weak sirens. Try it with --survey, or with --links-for farm.
tolerate 1
area valley ash birch creek
area ridge dam farm gully hut inn
link source ash birch creek
link dam ash birch creek
link farm ash birch
link gully dam hut
