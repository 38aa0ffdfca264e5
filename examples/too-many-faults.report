Fault limit 1: a siren that can't hear the source needs 2 independent routes.
Faulty relays: 2, which is OVER THE LIMIT, so sirens may be fooled.

Sirens
  ash    valley  quiet
  birch  valley  faulty
  creek  valley  faulty
  dam    ridge   SOUNDING  sounded FALSE warning 9 at 452ms

Never issued: warning 9 for ridge, "Leave now"
  ash  only 1 of 2 routes  source > birch (faulty) > dam > ash
  dam  accepted at 452ms   source > birch (faulty) > dam
                           source > creek (faulty) > dam
