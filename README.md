# racks

Reconciles front and rear drawings of equipment racks. It's being built: see SPEC.md and NOTES.md.
