Fault limit 1: a siren that can't hear the source needs 2 independent routes.
Faulty relays: 1, which is within the limit.

Sirens
  ash    valley  quiet
  birch  valley  quiet
  creek  valley  faulty
  dam    ridge   SOUNDING  sounded warning 1 at 1.02s
  farm   ridge   quiet     lacked routes for warning 1

Issued at 0s: warning 1 for ridge, "Leave now"
  ash    accepted at 733ms   source > ash
  birch  accepted at 568ms   source > birch
  dam    accepted at 1.02s   source > ash > dam
                             source > birch > dam
  farm   only 1 of 2 routes  source > ash > dam > farm

Never issued: warning 1 for ridge, "Stay home"
  ash    only 1 of 2 routes  source > creek (faulty) > dam > ash
  birch  only 1 of 2 routes  source > creek (faulty) > dam > birch
  dam    only 1 of 2 routes  source > creek (faulty) > dam
  farm   only 1 of 2 routes  source > creek (faulty) > dam > farm
