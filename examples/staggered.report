Fault limit 0: a siren that can't hear the source needs 1 independent route.
Faulty relays: 0, which is within the limit.

Sirens
  ash   ridge  quiet  sounded warning 1 at 733ms, obeyed cancellation 1 at 1m0.452s
  dam   ridge  quiet  sounded warning 1 at 30.568s, obeyed cancellation 1 at 1m0.728s
  farm  ridge  quiet  obeyed cancellation 1 at 1m0.229s

Issued at 0s: warning 1 for ridge, "Leave now"
  ash   accepted at 733ms  source > ash
  dam   accepted at 568ms  source > dam
  farm  accepted at 617ms  source > farm

Issued at 1m0s: cancellation 1 for ridge, "All clear"
  ash   accepted at 1m0.452s  source > ash
  dam   accepted at 1m0.728s  source > dam
  farm  accepted at 1m0.229s  source > farm
