Fault limit 1: a siren that can't hear the source needs 2 independent routes.
Faulty relays: 1, which is within the limit.

Sirens
  ash    valley  quiet
  birch  valley  quiet
  creek  valley  faulty
  dam    ridge   quiet   sounded warning 1 at 1.695s, obeyed cancellation 1 at 1m1.102s
  farm   ridge   quiet   obeyed cancellation 1 at 1m1.628s, ignored outdated warning 1 at 5m1.06s

Issued at 0s: warning 1 for ridge, "Leave now"
  ash    accepted at 733ms    source > ash
  birch  accepted at 568ms    source > birch
  dam    accepted at 1.695s   source > ash > dam
                              source > birch > dam
  farm   accepted at 5m1.06s  source > birch > dam > farm
                              source > creek (faulty) > farm

Issued at 1m0s: cancellation 1 for ridge, "All clear"
  ash    accepted at 1m0.452s  source > ash
  birch  accepted at 1m0.728s  source > birch
  dam    accepted at 1m1.102s  source > ash > dam
                               source > creek (faulty) > farm > dam
  farm   accepted at 1m1.628s  source > birch > dam > farm
                               source > creek (faulty) > farm
