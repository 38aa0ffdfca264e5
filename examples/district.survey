Fault limit 1: a siren that can't hear the source needs 2 independent routes.
Faulty relays: 0, which is within the limit.
Further failures to survive: 1.

Sirens
  ash    valley  direct
  birch  valley  direct
  creek  valley  direct
  dam    ridge   covered
  farm   ridge   AT RISK  2 of 3 routes, cut off by any 1 of ash birch
  gully  ridge   CUT OFF  1 of 3 routes
  hut    ridge   CUT OFF  1 of 3 routes
  inn    ridge   CUT OFF  0 of 3 routes

Bottlenecks
  dam > gully hut
  ash birch > farm
