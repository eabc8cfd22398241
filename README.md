# roam

A transport layer that keeps a courier's session alive as the phone's address changes. SPEC.md describes it.
